// Runs the whole of a sandbox's life through the built package. The checksums cover every answer,
// and come from the table as it was before it had runs or lists, with an entry for each page.
import ../load/sandbox { Frames, Sandbox }

table Expected | frames: Frames | checksum: u64         | arena_megabytes: Int {
  consecutive  | :consecutive   | 0x00e6_c03b_fffe_476f | 7
  shuffled     | :shuffled      | 0x0a09_dc42_3ff0_476f | 13
  scattered    | :scattered     | 0xa7f5_3890_8420_376f | 18
}

fn main() {
  for expected in Expected.all {
    var sandbox = Sandbox.new(expected.frames, heap_pages: 1 << 18)
    sandbox.start(200_000)
    sandbox.run(20_000_000)
    if sandbox.table.arena_bytes() > expected.arena_megabytes * 1_000_000 {
      panic("the arena has grown with {expected.name} frames")
    }

    sandbox.stop()
    if sandbox.faults != 1_001_592 or sandbox.checksum != expected.checksum {
      panic("an answer has changed with {expected.name} frames")
    }
  }
}
