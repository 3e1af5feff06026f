// The rules on waiting, which keep resizing rare.
import ./arena { Arena }
import ./entry { Entry, empty_entry, highest_difference, offset_bits }
import ./solid

// What counts as a change.
//
// A page that's mapped or unmapped is one change for each node above it, unless it only edits a
// leaf in place. A large range counts for a few, however many pages it has, since that's all the
// work that its caller has paid for. So do the cuts that it takes to part it from a hole or a
// neighbor.

// Solid runs that continue each other count as one range for each TiB, which is the most that a
// call can map. If each run counted, a range that came and went would pay for a large rebuild every
// few calls.
const range_shift = 40

// A range that's being mapped counts once more for each 32 GiB, which lets a node keep up as ranges
// fill it.
const solid_pages_per_change = 1 << 23

// This many cuts count as one change when a call first makes them. A rebuild makes them all over
// again, so they also add as much to a node's cooldown as another piece would.
const cuts_per_piece = 4

// Counts the changes that one call makes to the pages numbered from `first` up to `end`. A node is
// owed however much the count rises while the call is beneath it.
pub type Changes {
  first: Int,
  end: Int,
  pub readonly count: Int = 0,
  // The last solid run that the call took pages from.
  last_run: Entry = empty_entry,
}

pub fn Changes.new(first: Int, end: Int) -> Changes { Changes { first, end } }

// Counts one of the runs of a large range that's being mapped.
pub fn Changes.note_mapped(edit self, run: Entry) {
  is_at_an_end = run.first_number() == @first or run.end_number() == @end
  if is_at_an_end or run.end_number() % solid_pages_per_change == 0 { @count += 1 }
}

// Counts the pages that a leaf has lost. They add to the allowance at once, so that what's left of
// the leaf can merge, as it could if they had gone one by one.
pub fn Changes.note_unmapped(edit self, edit arena: Arena, leaf: Entry, pages: Int) {
  count = if leaf.is_solid() {
    Int(not are_one_range(replace(edit @last_run, leaf), leaf))
  } else {
    pages
  }

  @count += count
  arena.allowance += allowance_per_change * count
}

// Counts the cuts that were made in turning a leaf into a tree, given the cells that nodes had
// before. A leaf has no nodes, so every cell that they've gained is in the new tree, and nearly all
// of those are slots that a run was cut to fit. That's close enough, and `build` needn't count.
pub fn Changes.note_cuts(edit self, arena: Arena, cells_before: Int) {
  @count += (arena.nodes.cells_in_use() - cells_before) / cuts_per_piece
}

fn are_one_range(lower: Entry, upper: Entry) -> Bool {
  solid.continues_within(range_shift, lower, upper)
}

// The cooldown.

// A node stops widening once solid runs fill 16 of its 32 slots, so a run is cut about this many
// times for each bit that it takes to part it from a neighbor.
const cuts_per_bit = 6

// Returns how many single pages would be about as much work to rebuild as these pieces.
pub fn work_of(pieces: [Entry]) -> Int {
  var runs = 0, cuts = 0
  for at in 1..pieces.size {
    if are_one_range(pieces[at - 1], pieces[at]) {
      runs += 1
    } else {
      cuts += cuts_to_part(pieces[at - 1], pieces[at])
    }
  }

  pieces.size - runs + (runs + cuts) / cuts_per_piece
}

// Returns about how many cuts it takes to give two neighbors slots of their own.
fn cuts_to_part(lower: Entry, upper: Entry) -> Int {
  span = max(solid_span(lower), solid_span(upper))
  if span == 0 { return 0 }
  parting = highest_difference(lower.last_page(), upper.start()) - offset_bits
  cuts_per_bit * (span >> (parting + 1)).bit_width()
}

fn solid_span(piece: Entry) -> Int {
  if piece.is_solid() { piece.span() } else { 0 }
}

// The allowance.
//
// One stray page can force a huge leaf to be split, and when it goes the pieces can merge again. So
// merging is paid for by the page. Without the allowance the pages stay in nodes, which are slower
// and larger but need no splitting.

const allowance_per_change = 4

// A table can save up for this many changes, and one more for each of its pages. The limit keeps a
// long quiet spell from paying for a long busy one.
const spare_changes = 16

// Every edit does this once, even one that's made in place, and so applies the limit.
pub fn earn_allowance(edit arena: Arena, page_count: Size) {
  limit = allowance_per_change * (page_count + spare_changes)
  arena.allowance = min(arena.allowance + allowance_per_change, limit)
}

pub fn can_merge(arena: Arena, span: Int) -> Bool { span <= arena.allowance }

pub fn pay_for_merge(edit arena: Arena, span: Int) { arena.allowance -= span }
