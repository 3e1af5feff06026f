// Counts the cells that aren't zero in each group of a pool's cells. An empty slot is all zeros, so
// this lets a range call pass over a large hole in a node or a list.
//
// A count is never too low. It's exact for a group that lies wholly within one block, and those are
// the only ones that are worth skipping.

const group_bits = 9
const group_size = 1 << group_bits

pub type Census { counts: List<Int> = [] }

pub fn Census.new() -> Census {
  claim result.counts.size == 0

  Census {}
}

// Counts a cell that's about to be stored.
pub inline fn Census.note_store<words>(
  edit self,
  cells: [[u64; words]],
  at: Int,
  cell: [u64; words],
) {
  proved require @is_of(cells), 0 <= at < cells.size
  claim @is_of(cells.with_item_at(at, cell))

  change = Int(is_zero(cells[at])) - Int(is_zero(cell))
  if change != 0 { @counts[at >> group_bits] += change }

  // Only the cell's own group changes, and by just that much.
  prove every group in 0..@counts.size {
    in_group(cells.with_item_at(at, cell), group) <= @counts[group]
  } by {
    changes_by_one(cells, at, cell, group * group_size, (group + 1) * group_size)
  }
}

// Takes in cells that have just been added as zeros, or set to zero.
pub inline fn Census.note_zeros<words>(
  edit self,
  first: Int,
  end: Int,
  before: ProofOnly<List<[u64; words]>>,
  cells: [[u64; words]],
) {
  proved require @is_of(before), 0 <= first <= end <= cells.size
  proved require every at, cell in cells {
    if first <= at < end { is_zero(cell) } else { at < before.size and cell == before[at] }
  }

  claim @is_of(cells)

  if cells.size > @counts.size * group_size { @counts.grow_to(cells.size.ceil_div(group_size), 0) }
  if end - first >= group_size {
    for group in first.ceil_div(group_size)..end / group_size { @counts[group] = 0 }
  }

  // The groups at either end keep their counts, which can only be too high now.
  prove every group in 0..@counts.size { in_group(cells, group) <= @counts[group] } by {
    only_falls(before, cells, group * group_size, (group + 1) * group_size)
    is_none_if_all_zero(cells, group * group_size, (group + 1) * group_size)
  }
}

// Adds cells at the end, and counts them.
pub fn Census.extend<words>(edit self, edit cells: List<[u64; words]>, more: [[u64; words]]) {
  proved require @is_of(cells)
  claim cells == old cells + more and @is_of(cells)

  first = cells.size
  spec before = cells
  cells.grow_by(more.size, [u64(0); words])
  @note_zeros(first, cells.size, proof_only(before), cells)
  for at, cell in more {
    @note_store(cells, first + at, cell)
    cells[first + at] = cell
  }
}

// Returns the first cell from `first` that isn't zero, or else `end`.
pub fn Census.skip_zeros<words>(self, cells: [[u64; words]], first: Int, end: Int) -> Int {
  proved require @is_of(cells), 0 <= first <= end <= cells.size
  claim first <= result <= end and every at in first..result { is_zero(cells[at]) }

  var at = first
  while at < end and is_zero(cells[at]) {
    decreases end - at

    group = at >> group_bits

    // A count is never too low, so one of 0 means that the whole group is zeros.
    proof is_none_if_all_zero(cells, group * group_size, (group + 1) * group_size)
    at = if @counts[group] == 0 { min((group + 1) * group_size, end) } else { at + 1 }
  }

  at
}

// Comparing the whole array would be slower, and this is on the path of every store.
inline fn is_zero<words>(cell: [u64; words]) -> Bool {
  claim result == (cell == [u64(0); words])

  var bits: u64 = 0
  for word in cell { bits |= word }
  bits == 0
}

// Whether every cell's group has a count, and none is too low.
pub spec fn Census.is_of<words>(self, cells: [[u64; words]]) -> Bool {
  opaque

  claim if @counts.size == 0 and cells.size == 0 { result }

  cells.size <= @counts.size * group_size
    and every group in 0..@counts.size { in_group(cells, group) <= @counts[group] }
}

spec fn in_group<words>(cells: [[u64; words]], group: Int) -> Int {
  not_zero(cells, group * group_size, (group + 1) * group_size)
}

spec fn not_zero<words>(cells: [[u64; words]], first: Int, end: Int) -> Int {
  opaque

  decreases max(end - first, 0)
  claim result >= 0

  if end <= first { return 0 }
  not_zero(cells, first, end - 1) + Int(has_value(cells, end - 1))
}

spec fn has_value<words>(cells: [[u64; words]], at: Int) -> Bool {
  0 <= at < cells.size and not is_zero(cells[at])
}

proof fn changes_by_one<words>(
  cells: [[u64; words]],
  at: Int,
  cell: [u64; words],
  first: Int,
  end: Int,
) {
  require 0 <= at < cells.size
  claim not_zero(cells.with_item_at(at, cell), first, end) - not_zero(cells, first, end)
    == if first <= at < end { Int(is_zero(cells[at])) - Int(is_zero(cell)) } else { 0 }
}

proof fn only_falls<words>(before: [[u64; words]], after: [[u64; words]], first: Int, end: Int) {
  require every at in first..end { has_value(before, at) or not has_value(after, at) }
  claim not_zero(after, first, end) <= not_zero(before, first, end)
}

proof fn is_none_if_all_zero<words>(cells: [[u64; words]], first: Int, end: Int) {
  claim (not_zero(cells, first, end) == 0) == every at in first..end { not has_value(cells, at) }
}
