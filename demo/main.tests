import system { FakeLog, FakeStdout }

test "the demo's table grows and shrinks, and its stray address faults" {
  var stdout = FakeStdout.new()
  code = with Console = edit stdout, Log = FakeLog.new() { main() }
  expect code == 0
  expect stdout.out.utf8_lossy().lines() == [
    "1,000 scattered objects: 1,000 pages in 29,568 bytes, 1.7 steps a walk",
    "and a 64 MiB heap: 17,384 pages in 29,568 bytes, 1.0 steps a walk",
    "  0x7f0000005123 -> 0x3ed123",
    "  0x7e0000005123 -> fault",
    "without the heap: 1,000 pages in 29,568 bytes, 1.7 steps a walk",
    "with 10 objects left: 10 pages in 528 bytes, 1.4 steps a walk",
  ]
}
