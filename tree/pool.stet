// A row of cells that's handed out in blocks. Each cell has the same number of 64-bit words.
//
// A block is known by its first slot, and has its header, if any, in the cell before that. One
// that's been released waits on the free list for its shape, which is linked through the first
// slots.
import ./census { Census }
import ./entry { Block, Shape, max_width }
import ./model { Area, everywhere }

const end_of_list = u64.max_value()

pub type Pool<words> {
  cells: List<[u64; words]> = [],
  first_free: [[u64; 2]; max_width + 1] = [[end_of_list; 2]; max_width + 1],
  free_cells: Int = 0,
  census: Census = Census.new(),
  ledger: ProofOnly<SpecMap<Int, Record>> = proof_only(SpecMap<Int, Record>()),
}
  claim are_apart(@ledger, @cells.size)
  claim are_linked(@ledger, @cells, @first_free)
  claim @census.is_of(@cells)

// The ledger doesn't exist as the program runs, so it can't be compared.
Pool<words> is Equal {
  fn equals(self, other: Self) -> Bool {
    @cells == other.cells and @first_free == other.first_free and @free_cells == other.free_cells
  }
}

// What a block that's in use holds. This is all that other modules' proofs see of a pool.
//
// Its owner is the pages that it's for. An edit to some pages leaves every other page's blocks
// alone, and that's how the proofs tell that two subtrees share no memory.
pub spec data Held<words> {
  shape: Shape,
  owner: Area,
  header: [u64; words],
  slots: List<[u64; words]>,
}

pub spec fn Pool.held(self, block: Int) -> Held<words>? {
  opaque

  claim if result is some(held) { held.slots.size == 1 << held.shape.width }
  claim if result is some(held) {
    held.shape.header_cells() <= block <= @cells.size - held.slots.size
  }

  record = try @ledger.get(block)
  if record.is_free { return none }
  Held {
    shape: record.shape,
    owner: Area { first: record.first, end: record.end },
    header: if record.shape.has_header { @cells[block - 1] } else { [u64(0); words] },
    slots: @cells[block..block + (1 << record.shape.width)],
  }
}

// Whether a cell is a slot or the header of a block that's in use.
pub spec fn Pool.has_cell(self, block: Int, at: Int) -> Bool {
  @held(block) is some(held) and -held.shape.header_cells() <= at - block < held.slots.size
}

// Whether every block but one is as it was.
pub spec fn Pool.keeps_all_but(self, before: Pool<words>, block: Int) -> Bool {
  every other: Int { other == block or @held(other) == before.held(other) }
}

// Whether every block is as it was, unless it's for some of these pages.
pub spec fn Pool.keeps_outside(self, before: Pool<words>, area: Area) -> Bool {
  every block: Int {
    if before.held(block) is some(held) and not area.contains(held.owner) { @held(block) == held }
  }
}

// Whether every block that's for some of these pages is as it was.
pub spec fn Pool.keeps_inside(self, before: Pool<words>, area: Area) -> Bool {
  every block: Int {
    if before.held(block) is some(held) and area.contains(held.owner) and held.owner.size() > 0 {
      @held(block) == held
    }
  }
}

pub fn Pool.new() -> Pool<words> {
  claim result.bytes() == 0
  claim every block: Int { result.held(block) is none }

  Pool {}
}

pub fn Pool.cells_in_use(self) -> Int { @cells.size - @free_cells }

// Returns a pool with room to grow. Room that isn't used costs the host little, and a large pool
// that's allocated in one piece is given huge pages, which shortens every trip to memory.
pub fn Pool.with_room(cells: Size) -> Pool<words> {
  claim result.bytes() == 0
  claim every block: Int { result.held(block) is none }

  var pool = Pool<words> {}
  pool.cells.reserve_exact(cells)
  pool
}

// Returns the size of all the cells, whether they're in use or free.
pub fn Pool.bytes(self) -> Int { @cells.size * words * 8 }

pub fn Pool.free_bytes(self) -> Int { @free_cells * words * 8 }

// Whether more than a third of the cells are free.
pub fn Pool.is_wasteful(self) -> Bool { 3 * @free_cells > @cells.size }

pub fn Pool.load(self, at: Int) -> [u64; words] {
  claim every block: Int {
    if @held(block) is some(held) and @has_cell(block, at) {
      result == if at < block { held.header } else { held.slots[at - block] }
    }
  }

  @cells[at]
}

// Returns the first of a block's slots from `first` that isn't zero, or else `end`.
pub fn Pool.skip_zeros(self, block: Block, first: Int, end: Int) -> Int {
  proved require @held(block) is some(held) and 0 <= first <= end <= held.slots.size
  claim first <= result <= end
  claim @held(block) is some(held)
    and every slot in first..result { held.slots[slot] == [u64(0); words] }

  @census.skip_zeros(@cells, block + first, block + end) - block
}

pub inline fn Pool.store(edit self, at: Int, cell: [u64; words]) {
  proved require any block: Int { @has_cell(block, at) }
  claim @bytes() == old @bytes()
  claim every block: Int {
    if (old self).held(block) is some(held) and (old self).has_cell(block, at) {
      @keeps_all_but(old self, block)
        and @held(block)
          == if at < block {
            Held { ..held, header: cell }
          } else {
            Held { ..held, slots: held.slots.with_item_at(at - block, cell) }
          }
    }
  }

  @census.note_store(@cells, at, cell)
  @cells[at] = cell
}

// Returns a block that's filled with zeros.
pub fn Pool.allocate(edit self, shape: Shape) -> Block {
  claim (old self).held(result) is none and @keeps_all_but(old self, result)
  claim @held(result) is some(held)
    and held.shape == shape
    and held.header == [u64(0); words]
    and every cell in held.slots { cell == [u64(0); words] }
  claim @bytes() <= old @bytes() + shape.cells() * words * 8

  zero = [u64(0); words]
  spec before = @cells
  edit first_free = @first_free[shape.width][shape.header_cells()]
  if first_free == end_of_list {
    block = @cells.size + shape.header_cells()
    @cells.grow_by(shape.cells(), zero)
    @census.note_zeros(@cells.size - shape.cells(), @cells.size, proof_only(before), @cells)
    @ledger = proof_only(@ledger.with_entry(block, Record { shape }))
    return block
  }

  block = Block(first_free)
  first_free = @cells[block][0]
  @ledger =
    proof_only(relinked(@ledger, @cells[block][0], none).with_entry(block, Record { shape }))
  @free_cells -= shape.cells()
  start = block - shape.header_cells()
  @cells[start..start + shape.cells()].fill(zero)
  @census.note_zeros(start, start + shape.cells(), proof_only(before), @cells)
  prove every other, _ in old @ledger { other == block or @cells[other] == before[other] }
  block
}

// Tells the proofs which pages a block is for. It does nothing as the program runs.
pub fn Pool.assign(edit self, block: Block, owner: ProofOnly<Area>) {
  proved require @held(block) is not none, everywhere().contains(owner), owner.size() > 0
  claim @keeps_all_but(old self, block) and @bytes() == old @bytes()
  claim (old self).held(block) is some(held) and @held(block) == Held { ..held, owner }

  @ledger = proof_only(
    @ledger.with_entry(block, Record { ..@ledger[block], first: owner.first, end: owner.end })
  )
}

pub fn Pool.release(edit self, block: Block, shape: Shape) {
  proved require @held(block) is some(held) and held.shape == shape
  claim @keeps_all_but(old self, block) and @bytes() == old @bytes()

  edit first_free = @first_free[shape.width][shape.header_cells()]
  var link = @cells[block]
  link[0] = first_free
  @census.note_store(@cells, block, link)
  @cells[block] = link
  first_free = u64(block)
  @free_cells += shape.cells()
  @ledger = proof_only(
    relinked(@ledger, @cells[block][0], block).with_entry(block, Record { shape, is_free: true })
  )
}

// Returns a new block that's a copy of one in another pool.
pub fn Pool.copy_in(edit self, from: Pool<words>, block: Block, shape: Shape) -> Block {
  proved require from.held(block) is some(held) and held.shape == shape
  claim (old self).held(result) is none and @keeps_all_but(old self, result)
  claim @held(result) == from.held(block)
  claim @bytes() == old @bytes() + shape.cells() * words * 8

  copied = @cells.size + shape.header_cells()
  start = block - shape.header_cells()
  @census.extend(edit @cells, from.cells[start..start + shape.cells()])
  @ledger = proof_only(@ledger.with_entry(copied, from.ledger[block]))
  copied
}

// What the proofs remember of each block. `previous` is the free block that links to this one.
data Record {
  shape: Shape,
  first: Int = 0,
  end: Int = 0,
  is_free: Bool = false,
  previous: Int? = none,
}

// Whether the blocks are within the pool, and no two overlap.
spec fn are_apart(ledger: SpecMap<Int, Record>, size: Int) -> Bool {
  every block, record in ledger {
    record.shape.header_cells() <= block
      and block + (1 << record.shape.width) <= size
      and every later, other in ledger {
        later <= block or block + (1 << record.shape.width) + other.shape.header_cells() <= later
      }
  }
}

// Whether each free list has only free blocks of its own shape, and none of them twice.
spec fn are_linked<words>(
  ledger: SpecMap<Int, Record>,
  cells: [[u64; words]],
  first_free: [[u64; 2]; max_width + 1],
) -> Bool {
  (every width in 0..max_width + 1 {
    leads_to_free(ledger, first_free[width][0], Shape { width, has_header: false }, none)
      and leads_to_free(ledger, first_free[width][1], Shape { width, has_header: true }, none)
  })
    and every block, record in ledger {
      not record.is_free
        or (0 <= block < cells.size
          and words > 0
          and leads_to_free(ledger, cells[block][0], record.shape, block))
    }
}

spec fn leads_to_free(
  ledger: SpecMap<Int, Record>,
  link: u64,
  shape: Shape,
  previous: Int?,
) -> Bool {
  link == end_of_list
    or (link < 1 << 46 and ledger.get(Int(link)) == Record { shape, is_free: true, previous })
}

spec fn relinked(ledger: SpecMap<Int, Record>, link: u64, previous: Int?) -> SpecMap<Int, Record> {
  if link >= 1 << 46 { return ledger }
  record = ledger.get(Int(link)) else return ledger
  ledger.with_entry(Int(link), Record { ..record, previous })
}
