// A row of cells that's handed out in blocks. Each cell has the same number of 64-bit words.
//
// A block is one cell for a header and then 2^width cells for slots. A block that's been released
// waits on the free list for its width, which is linked through the header cells.
import ./entry { Width, max_width }

const end_of_list = u64.max_value()

pub type Pool<words> {
  cells: List<[u64; words]> = [],
  first_free: [u64; max_width + 1] = [end_of_list; max_width + 1],
  free_cells: Int = 0,
}

pub fn Pool.new() -> Pool<words> { Pool {} }

// Returns the size of all the cells, whether they're in use or free.
pub fn Pool.bytes(self) -> Int { @cells.size * words * 8 }

// Whether more than a third of the cells are free.
pub fn Pool.is_wasteful(self) -> Bool { 3 * @free_cells > @cells.size }

pub fn Pool.load(self, at: Int) -> [u64; words] { @cells[at] }
pub fn Pool.store(edit self, at: Int, cell: [u64; words]) { @cells[at] = cell }

// Returns the first cell of a block that's filled with zeros.
pub fn Pool.allocate(edit self, width: Width) -> Size {
  zero = [u64(0); words]
  size = 1 + (1 << width)
  if @first_free[width] == end_of_list {
    block = @cells.size
    @cells.grow_by(size, zero)
    return block
  }

  block = Size(@first_free[width])
  @first_free[width] = @cells[block][0]
  @free_cells -= size
  @cells[block..block + size].fill(zero)
  block
}

pub fn Pool.release(edit self, block: Size, width: Width) {
  @cells[block][0] = @first_free[width]
  @first_free[width] = u64(block)
  @free_cells += 1 + (1 << width)
}

// Returns the first cell of a new block that's a copy of one in another pool.
pub fn Pool.copy_in(edit self, from: Pool<words>, block: Size, width: Width) -> Size {
  copied = @cells.size
  @cells.extend(from.cells[block..block + 1 + (1 << width)])
  copied
}
