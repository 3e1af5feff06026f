test "released blocks are reused before the arena grows" {
  var arena = Arena.new()
  first = arena.allocate(2)
  second = arena.allocate(2)
  arena.release(first, 2)
  arena.release(second, 2)
  expect arena.allocate(2) == second and arena.allocate(2) == first
  expect arena.size() == 10
}

type SmallWidth = Int where 1 <= it <= 3
type Step = allocate(SmallWidth) | release(u8)

test "a block starts as zeros, and nobody else writes to it" (steps: List<Step>) {
  var arena = Arena.new(), held = List<(Size, Width)>()
  for step in steps {
    match step {
      :allocate(width) => {
        block = arena.allocate(width)
        for at in block..=block + (1 << width) {
          expect arena.load(at) == Cell { low: 0, high: 0 }
          arena.store(at, Cell { low: u64(block), high: 1 })
        }

        held.push((block, width))
      }
      :release(pick) => if not held.is_empty() {
        (block, width) = held.swap_remove(Int(pick) % held.size)
        arena.release(block, width)
      }
    }
  }

  for (block, width) in held {
    for at in block..=block + (1 << width) {
      expect arena.load(at) == Cell { low: u64(block), high: 1 }
    }
  }
}
