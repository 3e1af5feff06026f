// A node as it's laid out in the arena: an entry in each slot, after a header if it has more than
// four slots or was made with a cooldown.
import ./arena { Arena }
import ./entry { Bit, Entry, Shape, Width }

pub data Header {
  // The number of slots that aren't empty.
  occupied: Int,
  // The number of children with no guard. A wider node would give each of them two slots.
  unguarded: Int,
  // The number of pages that must still come or go beneath this node before it may be rebuilt.
  cooldown: Int,
}

pub inline fn header(arena: Arena, node: Entry) -> Header {
  if not node.has_header() { return recount(arena, node) }
  [low, high] = arena.nodes.load(node.block() - 1)
  Header { occupied: Int(low & 0xffff_ffff), unguarded: Int(low >> 32), cooldown: Int(high) }
}

fn recount(arena: Arena, node: Entry) -> Header {
  var occupied = 0, unguarded = 0
  for slot in 0..node.slot_count() {
    below = child(arena, node, slot)
    occupied += Int(not below.is_empty())
    unguarded += Int(is_unguarded(below, node))
  }

  Header { occupied, unguarded, cooldown: 0 }
}

pub fn occupied(arena: Arena, node: Entry) -> Int {
  if node.has_header() { return header(arena, node).occupied }
  var count = 0
  for slot in 0..node.slot_count() { count += Int(not child(arena, node, slot).is_empty()) }
  count
}

pub fn cooldown(arena: Arena, tree: Entry) -> Int {
  if tree.has_header() { header(arena, tree).cooldown } else { 0 }
}

fn set_header(edit arena: Arena, node: Entry, counts: Header) {
  low = u64(counts.occupied) | u64(counts.unguarded) << 32
  arena.nodes.store(node.block() - 1, [low, u64(counts.cooldown)])
}

// Counts a page that has come or gone beneath a node.
pub fn cool(edit arena: Arena, node: Entry) {
  if not node.has_header() { return }
  counts = header(arena, node)
  if counts.cooldown > 0 {
    set_header(edit arena, node, Header { ..counts, cooldown: counts.cooldown - 1 })
  }
}

// Returns a node with no children yet, whose prefix is taken from this address.
pub fn create(edit arena: Arena, address: u64, shift: Bit, width: Width, cooldown: Int) -> Entry {
  has_header = width > 2 or cooldown > 0
  node = Entry.node(address, shift, width, arena.nodes.allocate(Shape { width, has_header }))
  if not has_header { return node }
  set_header(edit arena, node, Header { occupied: 0, unguarded: 0, cooldown })
  node.with_header()
}

pub fn release(edit arena: Arena, node: Entry) {
  arena.nodes.release(node.block(), Shape { width: node.width(), has_header: node.has_header() })
}

pub fn entry_in(arena: Arena, cell: Int) -> Entry {
  [tag, target] = arena.nodes.load(cell)
  Entry { tag, target }
}

pub fn child(arena: Arena, node: Entry, slot: Int) -> Entry { entry_in(arena, node.cell_of(slot)) }

// Stores an entry in a slot, and keeps the header's counts in step.
pub fn set_child(edit arena: Arena, node: Entry, slot: Int, after: Entry) {
  before = child(arena, node, slot)
  if node.has_header() and after != before {
    var counts = header(arena, node)
    counts.occupied += Int(before.is_empty()) - Int(after.is_empty())
    counts.unguarded += Int(is_unguarded(after, node)) - Int(is_unguarded(before, node))
    set_header(edit arena, node, counts)
  }

  store(edit arena, node.cell_of(slot), after)
}

// Stores an entry that counts for the same as the one it replaces.
pub fn store(edit arena: Arena, cell: Int, after: Entry) {
  arena.nodes.store(cell, [after.tag, after.target])
}

fn is_unguarded(below: Entry, parent: Entry) -> Bool {
  (not below.is_empty()) & (below.top() == parent.shift())
}

// Stores a leaf or a node in the slot where its prefix belongs.
pub fn adopt(edit arena: Arena, node: Entry, orphan: Entry) {
  slot = node.slot_for(orphan.start()) else panic("a child shares its parent's prefix")
  set_child(edit arena, node, slot, orphan)
}

pub fn is_half_full(occupied: Int, width: Width) -> Bool { 2 * occupied >= 1 << width }

// Narrowing waits for a quarter, so that a node that has just widened isn't close to it.
pub fn is_sparse(occupied: Int, width: Width) -> Bool { 4 * occupied <= 1 << width }

// Every node goes through this once it's been made and filled.
pub fn check_half_full(arena: Arena, node: Entry) {
  if not is_half_full(occupied(arena, node), node.width()) {
    panic("a new node is at least half full")
  }
}
