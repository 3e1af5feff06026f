// The rules on waiting, which keep resizing rare.
//
// A resize takes time for all that it goes through, and a few well-placed pages can make a huge
// subtree look too full and too empty by turns. So the *changes* that callers make have to pay for
// it first, in one of three ways:
//
// - A node's *cooldown* pays for rebuilding it. One that's built over n pieces waits for n / 8
//   changes beneath it.
// - A node's *credit* pays for taking apart others beneath it that are still cooling. Until it has
//   enough, it's rebuilt with those left whole.
// - The table's *allowance* pays for merging pages into a leaf, and so for splitting it again.
//
// Each change pays for a fixed amount of work at each node above it. So whatever pages a caller
// picks, a large resize comes only once in many changes, and adds little to the average call.
//
// Three kinds of rebuild don't wait: undoing needless cuts (due.stet), narrowing for a large range
// (ranges.stet), and repacking an arena that's too large or mostly free (repack.stet).
import ./arena { Arena }
import ./entry { Entry, empty_entry, highest_difference, offset_bits }
import ./node
import ./solid

// What counts as a change.
//
// A page that's mapped or unmapped is one change for each node above it, unless it only edits a
// leaf in place. A large range counts for a few, however many pages it has, since that's all the
// work that its caller has paid for. Parting it from a hole or a neighbor is more work, so the cuts
// that this takes count as further changes.

// Solid runs that continue each other count as one range for each TiB, which is the most that a
// call can map. If each run counted, a range that came and went would pay for a large rebuild every
// few calls.
const range_shift = 40

// A range that's being mapped counts once more for each 32 GiB, which lets a node keep up as ranges
// fill it.
const solid_pages_per_change = 1 << 23

// This many cuts count as one change when a call first makes them. A rebuild makes them all over
// again, so they also add as much to a node's cooldown as another piece would.
const cuts_per_piece = 4

// Counts the changes that one call makes to the pages numbered from `first` up to `end`. A node is
// owed however much the count rises while the call is beneath it.
pub type Changes {
  first: Int,
  end: Int,
  pub readonly count: Int = 0,
  // The last solid run that the call took pages from.
  last_run: Entry = empty_entry,
}

pub fn Changes.new(first: Int, end: Int) -> Changes { Changes { first, end } }

// Counts one of the runs of a large range that's being mapped.
pub fn Changes.note_mapped(edit self, run: Entry) {
  is_at_an_end = run.first_number() == @first or run.end_number() == @end
  if is_at_an_end or run.end_number() % solid_pages_per_change == 0 { @count += 1 }
}

// Counts the pages that a leaf has lost. They add to the allowance at once, so that what's left of
// the leaf can merge, as it could if they had gone one by one.
pub fn Changes.note_unmapped(edit self, edit arena: Arena, leaf: Entry, pages: Int) {
  count = if leaf.is_solid() {
    Int(not are_one_range(replace(edit @last_run, leaf), leaf))
  } else {
    pages
  }

  @count += count
  arena.allowance += allowance_per_change * count
}

// Counts the cuts that were made in turning a leaf into a tree, given the cells that nodes had
// before. A leaf has no nodes, so every cell that they've gained is in the new tree, and nearly all
// of those are slots that a run was cut to fit. That's close enough, and `build` needn't count.
pub fn Changes.note_cuts(edit self, arena: Arena, cells_before: Int) {
  @count += (arena.nodes.cells_in_use() - cells_before) / cuts_per_piece
}

fn are_one_range(lower: Entry, upper: Entry) -> Bool {
  solid.continues_within(range_shift, lower, upper)
}

// The cooldown and the credit.

// What a node is waiting for. It's kept in the node's header.
pub data Wait {
  // How many changes must still be made beneath the node before it may be rebuilt.
  cooldown: Int = 0,
  // A node that was made above a cooling one, or one that was left whole, hasn't waited for it. So
  // it saves up its own changes here. Any other node has waited for all that's beneath it, and has
  // no need of a credit.
  credit: Credit? = none,
  // Whether the cooldown is for rebuilding solid runs, which may be far beneath the node.
  is_for_runs: Bool = false,
}

// A number of changes, counting the one that made the node.
pub type Credit = Int where it >= 1

const new_credit: Credit = 1

// Each change pays for rebuilding this many pieces.
const pieces_per_change = 8

// A node that a cooling one has stopped from widening tries again once its credit has grown by one
// part in this many. So it only tries a few times for each doubling, until it can pay.
const credit_per_retry = 8

pub fn Wait.is_cooling(self) -> Bool { @cooldown > 0 }

// Whether changes still make any difference to a node.
pub fn Wait.is_counting(self) -> Bool { @is_cooling() or @credit is not none }

pub fn Wait.after(self, changes: Int) -> Wait {
  Wait {
    ..self,
    cooldown: max(@cooldown - changes, 0),
    credit: if @credit is some(saved) { saved + changes } else { none },
  }
}

// Returns the wait for a node that's put above one with this wait. The new node may be rebuilt at
// once, but mustn't take apart what's still cooling beneath it.
pub fn Wait.for_a_new_parent(self) -> Wait {
  if @is_counting() { Wait { credit: new_credit } } else { Wait {} }
}

// Returns the wait for a node that's built over these pieces, given the credit of the one that it
// replaces. It's held back if a whole node among them stopped it from widening.
pub inline fn for_a_built_node(
  arena: Arena,
  pieces: [Entry],
  credit: Credit?,
  has_nodes: Bool,
  has_solid_runs: Bool,
  is_held_back: Bool,
) -> Wait {
  work = if has_solid_runs { work_of(pieces) } else { pieces.size }
  delay = if is_held_back { 1 + (credit else 0) / credit_per_retry } else { 0 }
  Wait {
    cooldown: work / pieces_per_change + delay,
    credit: if has_nodes { credit_to_keep(arena, pieces, credit) } else { none },
    is_for_runs: has_solid_runs,
  }
}

// A credit starts again unless it's still being saved for one of the nodes that were left whole.
// Otherwise a spared range would let it grow for ever.
fn credit_to_keep(arena: Arena, pieces: [Entry], credit: Credit?) -> Credit {
  saved = credit else return new_credit
  if pieces.any(piece => node.wait_of(arena, piece).cooldown > saved) { saved } else { new_credit }
}

// A node stops widening once solid runs fill 16 of its 32 slots, so a run is cut about this many
// times for each bit that it takes to part it from a neighbor.
const cuts_per_bit = 6

// Returns how many single pages would be about as much work to rebuild as these pieces.
fn work_of(pieces: [Entry]) -> Int {
  var runs = 0, cuts = 0
  for at in 1..pieces.size {
    if are_one_range(pieces[at - 1], pieces[at]) {
      runs += 1
    } else {
      cuts += cuts_to_part(pieces[at - 1], pieces[at])
    }
  }

  pieces.size - runs + (runs + cuts) / cuts_per_piece
}

// Returns about how many cuts it takes to give two neighbors slots of their own.
fn cuts_to_part(lower: Entry, upper: Entry) -> Int {
  span = max(solid_span(lower), solid_span(upper))
  if span == 0 { return 0 }
  parting = highest_difference(lower.last_page(), upper.start()) - offset_bits
  cuts_per_bit * (span >> (parting + 1)).bit_width()
}

fn solid_span(piece: Entry) -> Int {
  if piece.is_solid() { piece.span() } else { 0 }
}

// What a rebuild has paid to take apart.

// How much of a tree a rebuild may take apart. Any other node is left whole.
pub type Scope {
  // The node that's being rebuilt, which is taken apart even if it's cooling.
  root: Entry = empty_entry,
  // That node's credit. Without one, it has waited for all that's beneath it.
  pub readonly credit: Credit? = none,
  // Whether a large range's nodes stay whole unless they're in the way. They're slow to rebuild,
  // and would come back much as they are.
  spares_ranges: Bool = false,
}

pub const everything = Scope {}

// A node that has one in this many of the table's cells can afford to rebuild the ranges beneath
// it, since it has to visit its own slots anyway. That lets a repack drop the pool.
const fair_share = 8

pub fn scope_of(arena: Arena, root: Entry) -> Scope {
  wait = node.wait_of(arena, root)
  Scope {
    root,
    // A node that's rebuilt early hasn't waited for what's beneath it, so it needs a credit too.
    credit: if wait.is_cooling() { wait.credit else new_credit } else { wait.credit },
    spares_ranges: fair_share * root.slot_count() < arena.nodes.cells_in_use(),
  }
}

pub fn Scope.is_unlimited(self) -> Bool { @credit is none and not @spares_ranges }

// A credit may cut short a cooldown of its own size, plus the slots that the rebuild visits anyway.
pub fn Scope.has(self, arena: Arena, tree: Entry) -> Bool {
  claim if self == everything { result }

  if tree == @root { return true }
  if @spares_ranges and tree.top() < @root.shift() and is_of_a_range(arena, tree) { return false }
  saved = @credit else return true
  node.wait_of(arena, tree).cooldown <= saved + @root.slot_count()
}

// Once one of a range's nodes is taken apart, so are those beneath it, so that its runs can join.
pub fn Scope.beneath(self, arena: Arena, tree: Entry) -> Scope {
  claim if self == everything { result == everything }

  Scope { ..self, spares_ranges: @spares_ranges and not is_of_a_range(arena, tree) }
}

// A node that's still waiting for solid runs counts too. If it were built again without them, it
// would lose its cooldown, and could soon take them apart once more.
fn is_of_a_range(arena: Arena, tree: Entry) -> Bool {
  if not tree.has_header() { return false }  // It's too small to be worth sparing.
  counts = node.header(arena, tree)
  counts.solid_slots > 0 or (counts.wait.is_for_runs and counts.wait.is_cooling())
}

// The allowance.
//
// One stray page can force a huge leaf to be split, and when it goes the pieces can merge again. So
// merging is paid for by the page. Without the allowance the pages stay in nodes, which are slower
// and larger but need no splitting.

const allowance_per_change = 4

// A table can save up for this many changes, and one more for each of its pages. The limit keeps a
// long quiet spell from paying for a long busy one.
const spare_changes = 16

// Every edit does this, even one that's made in place, and so applies the limit. A large range
// that's being mapped does it for each run.
pub fn earn_allowance(edit arena: Arena, page_count: Size) {
  limit = allowance_per_change * (page_count + spare_changes)
  arena.allowance = min(arena.allowance + allowance_per_change, limit)
}

pub fn can_merge(arena: Arena, span: Int) -> Bool { span <= arena.allowance }

pub fn pay_for_merge(edit arena: Arena, span: Int) { arena.allowance -= span }
