// Checks a whole tree from scratch, trusting none of the counts in its headers.
import ./arena { Arena }
import ./entry { Entry }
import ./frames
import ./node

pub data Fill { occupied: Int, slots: Int }

pub fn Fill.is_half_full(self) -> Bool { 2 * @occupied >= @slots }

// The key of `nodes` is a node's start, shift and width, which stay the same when it moves.
pub data Totals {
  pages: Int = 0,
  cells: Int = 0,
  list_cells: Int = 0,
  nodes: Map<(u64, Int, Int), Fill> = Map(),
  lists: List<(Entry, Fill)> = [],
}

// Returns the number of slots in a node or a list.
pub fn slots(tree: Entry) -> Int {
  if tree.is_node() or tree.is_list() { tree.slot_count() } else { 0 }
}

// Expects every rule on a tree's structure, and returns what it holds.
pub fn check(arena: Arena, root: Entry) -> Totals {
  var totals = Totals {}
  check_entry(arena, root, edit totals)

  // A repack would hide a leaked block from the bound on space, but would come too often.
  expect arena.nodes.cells_in_use() == totals.cells
  expect arena.lists.cells_in_use() == totals.list_cells

  // The claims on space take this sum on trust.
  expect arena.bytes() >= 16 * totals.cells + 8 * totals.list_cells
  totals
}

fn check_entry(arena: Arena, tree: Entry, edit totals: Totals) {
  if tree.is_empty() { return }
  if not tree.is_node() {
    if tree.is_list() { check_list(arena, tree, edit totals) } else { totals.pages += tree.span() }
    return
  }

  var occupied = 0, unguarded = 0, solid_slots = 0
  for slot in 0..tree.slot_count() {
    child = node.child(arena, tree, slot)
    if child.is_empty() { continue }
    expect child.top() <= tree.shift()
    expect child.start() >> tree.shift() == (tree.start() >> tree.shift()) + u64(slot)
    occupied += 1
    if child.top() == tree.shift() and not child.is_solid() { unguarded += 1 }
    if child.is_solid() and child.span() == 1 << (tree.shift() - 12) { solid_slots += 1 }
    check_entry(arena, child, edit totals)
  }

  expect occupied >= 2
  counts = node.header(arena, tree)
  expect counts.occupied == occupied and counts.unguarded == unguarded
  expect counts.solid_slots <= solid_slots and 2 * counts.solid_pairs <= solid_slots
  if tree.has_header() and tree.slot_count() < 256 { expect counts.solid_slots == solid_slots }
  if counts.wait.cooldown == 0 {
    expect 4 * occupied > tree.slot_count()
    expect occupied + unguarded + solid_slots < tree.slot_count()
      or tree.shift() == 12
      or is_leaf_pair(arena, tree)
      or solid_slots >= 16
      or (solid_slots > 0 and unguarded == 0)
  }

  totals.nodes[(tree.start(), tree.shift(), tree.width())] = Fill {
    occupied,
    slots: tree.slot_count(),
  }

  totals.cells += Int(tree.has_header()) + tree.slot_count()
}

// Whether a node has two slots, each with a leaf that has a guard. It needn't widen.
pub fn is_leaf_pair(arena: Arena, tree: Entry) -> Bool {
  if tree.slot_count() != 2 { return false }
  for slot in 0..2 {
    child = node.child(arena, tree, slot)
    if child.is_node() or child.top() == tree.shift() { return false }
  }

  true
}

fn check_list(arena: Arena, list: Entry, edit totals: Totals) {
  var occupied = 0
  for n in 0..list.slot_count() {
    if frames.get(arena, list, list.start() +% u64(n) * 4096) is not none {
      expect n < list.span()
      occupied += 1
    }
  }

  expect list.span() <= list.slot_count() < 4 * occupied
  expect frames.count(arena, list) == occupied
  totals.pages += occupied
  slots_in_a_cell = if list.is_packed() { 2 } else { 1 }
  totals.list_cells += list.slot_count() / slots_in_a_cell + Int(list.slot_count() > 8)
  totals.lists.push((list, Fill { occupied, slots: list.slot_count() }))
}
