// Times one table through the life of a sandbox runtime. The times include the caller's own work of
// choosing addresses, and go to standard error so that two builds print the same.
import ./sandbox { Frames, Sandbox }

fn main() -> u8 {
  frames = frames_argument() else {
    Log.line("usage: load [consecutive | shuffled | scattered]")
    return 2
  }

  var sandbox = Sandbox.new(frames, heap_pages: 1 << 18)
  time("map", () => sandbox.start(200_000))
  time("translate and swap", () => sandbox.run(20_000_000))
  Log.line("arena: {sandbox.table.arena_bytes()} bytes for {sandbox.table.page_count} pages")
  time("unmap", () => sandbox.stop())
  Console.print("{sandbox.faults} faults, checksum {sandbox.checksum.hex(16)}")
  0
}

fn frames_argument() -> Frames? {
  match Env.args() {
    [] => :consecutive
    [name] => Frames.from_name(try name.utf8())
    else => none
  }
}

fn time<E>(phase: Str, work: fn() fails E) fails E {
  start = Clock.monotonic()
  work()
  Log.line("{phase}: {(Clock.monotonic() - start).ms()} ms")
}
