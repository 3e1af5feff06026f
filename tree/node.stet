// A node as it's laid out in the arena: an entry in each slot, after a header if it has more than
// four slots or was made with a cooldown or a credit.
import ./arena { Arena }
import ./entry { Bit, Entry, Shape, Width, empty_entry }
import ./model { around }
import ./pool { Held, Pool }
import ./solid
import ./waiting { Credit, Wait }

pub data Header {
  // The number of slots that aren't empty.
  occupied: Int,
  // The number of children with no guard, apart from solid runs. A wider node would give each of
  // them two slots.
  unguarded: Int,
  // What the node is waiting for before it may be rebuilt, counted in changes.
  wait: Wait,
  // At least this many slots are each filled by a solid run.
  solid_slots: Tally = 0,
  // At least this many pairs of those would be one run, in a node of half as many slots.
  solid_pairs: Tally = 0,
}

// A header has 32 bits for each of its first two counts, and 24 each for a cooldown and a credit,
// where 0 stands for no credit. One that would need more stops here.
const max_changes = 0xff_ffff

// A count of solid runs is only compared with small numbers, so it has 8 bits, or 7 for pairs. Once
// it has been stopped here it may be too low, until a rebuild counts again.
const max_tally = 0xff
const max_pairs = 0x7f
pub type Tally = Int where 0 <= it <= max_tally

pub inline fn header(arena: Arena, node: Entry) -> Header {
  claim if is_live(arena.nodes, node) { result.occupied == occupancy(arena.nodes, node) }

  if not node.has_header() { return recount(arena, node) }
  [low, high] = arena.nodes.load(node.block() - 1)
  Header {
    occupied: Int(low & 0xffff_ffff),
    unguarded: Int(low >> 32),
    wait: Wait {
      cooldown: Int(high & max_changes),
      credit: Credit.of(Int(high >> 24 & max_changes)),
      is_for_runs: high >> 63 == 1,
    },
    solid_slots: Int(high >> 48 & max_tally),
    solid_pairs: Int(high >> 56 & max_pairs),
  }
}

fn recount(arena: Arena, node: Entry) -> Header {
  claim if is_live(arena.nodes, node) { result.occupied == occupancy(arena.nodes, node) }

  var occupied = 0, unguarded = 0, solid_slots = 0
  for slot in 0..node.slot_count() {
    invariant if is_live(arena.nodes, node) {
      occupied == filled(children_of(arena.nodes, node)[..slot])
    }

    below = child(arena, node, slot)
    occupied += Int(not below.is_empty())
    unguarded += Int(is_unguarded(below, node))
    solid_slots += Int(solid.fills_its_slot(below, node))
  }

  Header { occupied, unguarded, wait: Wait {}, solid_slots }
}

pub fn occupied(arena: Arena, node: Entry) -> Int {
  claim if is_live(arena.nodes, node) { result == occupancy(arena.nodes, node) }

  if node.has_header() { return header(arena, node).occupied }
  var count = 0
  for slot in 0..node.slot_count() {
    invariant if is_live(arena.nodes, node) {
      count == filled(children_of(arena.nodes, node)[..slot])
    }

    count += Int(not child(arena, node, slot).is_empty())
  }

  count
}

// A leaf waits for nothing, and nor does a node with no header.
pub fn wait_of(arena: Arena, tree: Entry) -> Wait {
  if tree.has_header() { header(arena, tree).wait } else { Wait {} }
}

// This is inlined so that the counts that a caller leaves alone cost little to write back.
inline fn set_header(edit arena: Arena, node: Entry, counts: Header) {
  proved require arena.nodes.has_cell(node.block(), node.block() - 1), counts.occupied < 1 << 32
  claim arena.nodes.keeps_all_but(old arena.nodes, node.block())
    and arena.nodes.bytes() == old arena.nodes.bytes()
  claim (old arena).nodes.held(node.block()) is some(before)
    and arena.nodes.held(node.block()) is some(after)
    and after == Held { ..before, header: after.header }
    and after.header[0] & 0xffff_ffff == counts.occupied

  low = u64(counts.occupied) | u64(counts.unguarded) << 32
  high = u64(min(counts.wait.cooldown, max_changes))
    | u64(min(counts.wait.credit else 0, max_changes)) << 24
    | u64(counts.solid_slots) << 48
    | u64(counts.solid_pairs) << 56
    | u64(Int(counts.wait.is_for_runs)) << 63
  arena.nodes.store(node.block() - 1, [low, high])
}

// Counts changes that have been made beneath a node toward its wait.
pub fn cool(edit arena: Arena, node: Entry, changes: Int) {
  proved require is_live(arena.nodes, node)
  claim is_live(arena.nodes, node) and arena.nodes.keeps_all_but(old arena.nodes, node.block())
  claim children_of(arena.nodes, node) == children_of(old arena.nodes, node)

  if not node.has_header() { return }
  var counts = header(arena, node)
  if not counts.wait.is_counting() { return }
  counts.wait = counts.wait.after(changes)
  set_header(edit arena, node, counts)
}

// Returns a node with no children yet, whose prefix is taken from this address.
pub fn create(edit arena: Arena, address: u64, shift: Bit, width: Width, wait: Wait) -> Entry {
  proved require shift >= 12, width >= 1, shift + width <= 64
  claim is_live(arena.nodes, result) and result.shift() == shift and result.width() == width
  claim result.area() == around(address >> 12, shift + width - 12)
  claim every below in children_of(arena.nodes, result) { below.is_empty() }
  claim (old arena).nodes.held(result.block()) is none
  claim arena.nodes.keeps_all_but(old arena.nodes, result.block())
  claim arena.nodes.bytes() <= old arena.nodes.bytes() + 16 * (result.slot_count() + 1)

  has_header = width > 2 or wait.is_counting()
  node = Entry.node(address, shift, width, arena.nodes.allocate(Shape { width, has_header }))
  proof entry.node_is_around(node, address >> 12)
  proof model.around_shares_a_prefix(address >> 12, node.first(), shift + width - 12)
  arena.nodes.assign(node.block(), proof_only(node.area()))
  prove every below in children_of(arena.nodes, node) { below.is_empty() }
  if not has_header { return node }
  set_header(edit arena, node, Header { occupied: 0, unguarded: 0, wait })
  node.with_header()
}

pub fn release(edit arena: Arena, node: Entry) {
  proved require is_live(arena.nodes, node)
  claim arena.nodes.keeps_all_but(old arena.nodes, node.block())

  arena.nodes.release(node.block(), Shape { width: node.width(), has_header: node.has_header() })
}

pub fn entry_in(arena: Arena, cell: Int) -> Entry {
  [tag, target] = arena.nodes.load(cell)
  Entry { tag, target }
}

pub fn child(arena: Arena, node: Entry, slot: Int) -> Entry {
  claim if is_live(arena.nodes, node) and 0 <= slot < node.slot_count() {
    result == child_of(arena.nodes, node, slot)
  }

  entry_in(arena, node.cell_of(slot))
}

// Returns the first slot from `first` that isn't empty, or else `end`.
pub fn skip_empty(arena: Arena, node: Entry, first: Int, end: Int) -> Int {
  proved require is_live(arena.nodes, node), 0 <= first <= end <= node.slot_count()
  claim first <= result <= end
    and every slot in first..result { child_of(arena.nodes, node, slot).is_empty() }

  arena.nodes.skip_zeros(node.block(), first, end)
}

// Stores an entry in a slot, and keeps the header's counts in step.
pub inline fn set_child(edit arena: Arena, node: Entry, slot: Int, after: Entry) {
  proved require is_live(arena.nodes, node), 0 <= slot < node.slot_count()
  claim is_live(arena.nodes, node) and sets_child(old arena.nodes, arena.nodes, node, slot, after)

  before = child(arena, node, slot)
  if node.has_header() and after != before {
    var counts = header(arena, node)
    counts.occupied += Int(before.is_empty()) - Int(after.is_empty())
    counts.unguarded += Int(is_unguarded(after, node)) - Int(is_unguarded(before, node))
    if before.is_solid() or after.is_solid() {
      count_solid_runs(edit counts, node, before, after, child(arena, node, slot ^ 1))
    }

    set_header(edit arena, node, counts)
  }

  store(edit arena, node.cell_of(slot), after, proof_only(node))
}

// The partner is in the slot that a narrower node would combine with this one.
fn count_solid_runs(edit counts: Header, node: Entry, before: Entry, after: Entry, partner: Entry) {
  slots = Int(solid.fills_its_slot(after, node)) - Int(solid.fills_its_slot(before, node))
  pairs = Int(solid.is_pair(after, partner, node)) - Int(solid.is_pair(before, partner, node))
  counts.solid_slots = (counts.solid_slots + slots).clamp(0, max_tally)
  counts.solid_pairs = (counts.solid_pairs + pairs).clamp(0, max_pairs)
}

// Stores an entry that counts for the same as the one it replaces.
pub fn store(edit arena: Arena, cell: Int, after: Entry, node: ProofOnly<Entry>) {
  proved require has_block(arena.nodes, node), 0 <= cell - node.block() < node.slot_count()
  claim sets_child(old arena.nodes, arena.nodes, node, cell - node.block(), after)
  claim (old arena).nodes.held(node.block()) is some(was)
    and arena.nodes.held(node.block()) is some(now)
    and now.header == was.header

  arena.nodes.store(cell, [after.tag, after.target])
}

fn is_unguarded(below: Entry, parent: Entry) -> Bool {
  (not below.is_empty()) & (not below.is_solid()) & (below.top() == parent.shift())
}

// Stores a leaf or a node in the slot where its prefix belongs.
pub fn adopt(edit arena: Arena, node: Entry, orphan: Entry) {
  proved require is_live(arena.nodes, node), node.area().has(orphan.first())
  claim is_live(arena.nodes, node)
    and sets_child(old arena.nodes, arena.nodes, node, slot_of(node, orphan.start()), orphan)

  slot = node.slot_for(orphan.start()) else panic("a child shares its parent's prefix")
  set_child(edit arena, node, slot, orphan)
}

pub fn is_half_full(occupied: Int, width: Width) -> Bool { 2 * occupied >= 1 << width }

// Narrowing waits for a quarter, so that a node that has just widened isn't close to it.
pub fn is_sparse(occupied: Int, width: Width) -> Bool { 4 * occupied <= 1 << width }

// Returns the entries in a node's slots.
pub spec fn children_of(nodes: Pool<2>, node: Entry) -> List<Entry> {
  held = nodes.held(node.block()) else return []
  decode_all(held.slots)
}

pub spec fn child_of(nodes: Pool<2>, node: Entry, slot: Int) -> Entry {
  children_of(nodes, node).get(slot) else empty_entry
}

// Returns how many of a node's slots aren't empty.
pub spec fn occupancy(nodes: Pool<2>, node: Entry) -> Int { filled(children_of(nodes, node)) }

pub spec fn filled(children: [Entry]) -> Int { children.count(below => not below.is_empty()) }

// Whether a node's entry is well formed, its block is in use, and its header counts its children.
pub spec fn is_live(nodes: Pool<2>, node: Entry) -> Bool {
  has_block(nodes, node)
    and nodes.held(node.block()) is some(held)
    and (not node.has_header() or held.header[0] & 0xffff_ffff == occupancy(nodes, node))
}

pub spec fn has_block(nodes: Pool<2>, node: Entry) -> Bool {
  node.is_valid_node()
    and nodes.held(node.block()) is some(held)
    and held.shape == Shape { width: node.width(), has_header: node.has_header() }
    and held.owner == node.area()
}

// Whether one slot has been set, and no other slot or block has changed.
pub spec fn sets_child(
  before: Pool<2>,
  after: Pool<2>,
  node: Entry,
  slot: Int,
  below: Entry,
) -> Bool {
  has_block(after, node)
    and 0 <= slot < children_of(before, node).size
    and children_of(after, node) == children_of(before, node).with_item_at(slot, below)
    and after.keeps_all_but(before, node.block())
    and after.bytes() == before.bytes()
}

// Returns the slot whose pages include this one, for a node that covers it.
pub spec fn slot_of(node: Entry, address: u64) -> Int { node.slot_for(address) else 0 }

spec fn decode_all(cells: [[u64; 2]]) -> List<Entry> {
  opaque

  claim result.size == cells.size
  claim every slot in 0..result.size {
    result[slot] == Entry { tag: cells[slot][0], target: cells[slot][1] }
  }

  cells.map(cell => Entry { tag: cell[0], target: cell[1] })
}
