test "released blocks are reused before the pool grows" {
  var pool = Pool<2>.new()
  shape = Shape { width: 2, has_header: each(true, false) }
  first = pool.allocate(shape)
  second = pool.allocate(shape)
  pool.release(first, shape)
  pool.release(second, shape)
  expect pool.is_wasteful()
  expect pool.allocate(shape) == second and pool.allocate(shape) == first
  expect pool.bytes() == (if shape.has_header { 160 } else { 128 }) and not pool.is_wasteful()
}

type SmallWidth = Int where 1 <= it <= 3
type Step = allocate(SmallWidth, Bool) | release(u8)

fn cells_of(block: Block, shape: Shape) -> List<Int> {
  List.filled_by(shape.cells(), n => block - shape.header_cells() + n)
}

test "a block starts as zeros, and nobody else writes to it" (steps: List<Step>) {
  var pool = Pool<2>.new(), held = List<(Block, Shape)>()
  for step in steps {
    match step {
      :allocate(width, has_header) => {
        shape = Shape { width, has_header }
        block = pool.allocate(shape)
        for at in cells_of(block, shape) {
          expect pool.load(at) == [0, 0]
          pool.store(at, [u64(block), 1])
        }

        held.push((block, shape))
      }
      :release(pick) => if not held.is_empty() {
        (block, shape) = held.swap_remove(Int(pick) % held.size)
        pool.release(block, shape)
      }
    }
  }

  for (block, shape) in held {
    for at in cells_of(block, shape) { expect pool.load(at) == [u64(block), 1] }
  }
}
