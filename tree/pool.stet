// A row of cells that's handed out in blocks. Each cell has the same number of 64-bit words.
//
// A block is known by its first slot, and has its header, if any, in the cell before that. One
// that's been released waits on the free list for its shape, which is linked through the first
// slots.
import ./entry { Block, Shape, max_width }

const end_of_list = u64.max_value()

pub type Pool<words> {
  cells: List<[u64; words]> = [],
  first_free: [[u64; 2]; max_width + 1] = [[end_of_list; 2]; max_width + 1],
  free_cells: Int = 0,
}

pub fn Pool.new() -> Pool<words> { Pool {} }

pub fn Pool.cells_in_use(self) -> Int { @cells.size - @free_cells }

// Returns a pool with room to grow. Room that isn't used costs the host little, and a large pool
// that's allocated in one piece is given huge pages, which shortens every trip to memory.
pub fn Pool.with_room(cells: Size) -> Pool<words> {
  var pool = Pool<words> {}
  pool.cells.reserve_exact(cells)
  pool
}

// Returns the size of all the cells, whether they're in use or free.
pub fn Pool.bytes(self) -> Int { @cells.size * words * 8 }

// Whether more than a third of the cells are free.
pub fn Pool.is_wasteful(self) -> Bool { 3 * @free_cells > @cells.size }

pub fn Pool.load(self, at: Int) -> [u64; words] { @cells[at] }
pub fn Pool.store(edit self, at: Int, cell: [u64; words]) { @cells[at] = cell }

// Returns a block that's filled with zeros.
pub fn Pool.allocate(edit self, shape: Shape) -> Block {
  zero = [u64(0); words]
  edit first_free = @first_free[shape.width][shape.header_cells()]
  if first_free == end_of_list {
    block = @cells.size + shape.header_cells()
    @cells.grow_by(shape.cells(), zero)
    return block
  }

  block = Block(first_free)
  first_free = @cells[block][0]
  @free_cells -= shape.cells()
  start = block - shape.header_cells()
  @cells[start..start + shape.cells()].fill(zero)
  block
}

pub fn Pool.release(edit self, block: Block, shape: Shape) {
  edit first_free = @first_free[shape.width][shape.header_cells()]
  @cells[block][0] = first_free
  first_free = u64(block)
  @free_cells += shape.cells()
}

// Returns a new block that's a copy of one in another pool.
pub fn Pool.copy_in(edit self, from: Pool<words>, block: Block, shape: Shape) -> Block {
  copied = @cells.size + shape.header_cells()
  start = block - shape.header_cells()
  @cells.extend(from.cells[start..start + shape.cells()])
  copied
}
