test "released blocks are reused before the pool grows" {
  var pool = Pool<2>.new()
  first = pool.allocate(2)
  second = pool.allocate(2)
  pool.release(first, 2)
  pool.release(second, 2)
  expect pool.allocate(2) == second and pool.allocate(2) == first
  expect pool.bytes() == 160
}

type SmallWidth = Int where 1 <= it <= 3
type Step = allocate(SmallWidth) | release(u8)

test "a block starts as zeros, and nobody else writes to it" (steps: List<Step>) {
  var pool = Pool<2>.new(), held = List<(Size, Width)>()
  for step in steps {
    match step {
      :allocate(width) => {
        block = pool.allocate(width)
        for at in block..=block + (1 << width) {
          expect pool.load(at) == [0, 0]
          pool.store(at, [u64(block), 1])
        }

        held.push((block, width))
      }
      :release(pick) => if not held.is_empty() {
        (block, width) = held.swap_remove(Int(pick) % held.size)
        pool.release(block, width)
      }
    }
  }

  for (block, width) in held {
    for at in block..=block + (1 << width) { expect pool.load(at) == [u64(block), 1] }
  }
}
