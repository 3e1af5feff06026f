// The simulated memory that the nodes live in: a row of 16-byte cells, handed out in blocks.
//
// A block is one cell for a node's header and then 2^width cells for its slots. A block that's been
// released waits on the free list for its width, which is linked through the header cells.
import ./entry { Width, max_width }

pub const cell_size = 16

pub data Cell { low: u64, high: u64 }

const end_of_list = u64.max_value()

pub type Arena {
  cells: List<Cell> = [],
  first_free: [u64; max_width + 1] = [end_of_list; max_width + 1],
  // How many pages may be merged into leaves for now (see leaf.stet).
  pub allowance: Int = 0,
}

pub fn Arena.new() -> Arena { Arena {} }

// Returns the number of cells, whether they're in use or free.
pub fn Arena.size(self) -> Size { @cells.size }

pub fn Arena.load(self, at: Int) -> Cell { @cells[at] }
pub fn Arena.store(edit self, at: Int, cell: Cell) { @cells[at] = cell }

// Returns the first cell of a block that's filled with zeros.
pub fn Arena.allocate(edit self, width: Width) -> Size {
  zero = Cell { low: 0, high: 0 }
  size = 1 + (1 << width)
  if @first_free[width] == end_of_list {
    block = @cells.size
    @cells.grow_by(size, zero)
    return block
  }

  block = Size(@first_free[width])
  @first_free[width] = @cells[block].low
  @cells[block..block + size].fill(zero)
  block
}

pub fn Arena.release(edit self, block: Size, width: Width) {
  @cells[block].low = @first_free[width]
  @first_free[width] = u64(block)
}
