// Checks a whole tree from scratch, trusting none of the counts in its headers.
import ./arena { Arena }
import ./entry { Entry }
import ./node

pub data Fill { occupied: Int, slots: Int }

// The key of `nodes` is a node's tag, which stays the same when it moves but not when it's resized.
pub data Totals { pages: Int = 0, cells: Int = 0, nodes: Map<u64, Fill> = Map() }

// Expects every rule on a tree's structure, and returns what it holds.
pub fn check(arena: Arena, root: Entry) -> Totals {
  var totals = Totals {}
  check_entry(arena, root, edit totals)
  totals
}

fn check_entry(arena: Arena, tree: Entry, edit totals: Totals) {
  if tree.is_empty() { return }
  if not tree.is_node() {
    totals.pages += tree.span()
    return
  }

  var occupied = 0, unguarded = 0
  for slot in 0..tree.slot_count() {
    child = node.child(arena, tree, slot)
    if child.is_empty() { continue }
    expect child.top() <= tree.shift()
    expect child.start() >> tree.shift() == (tree.start() >> tree.shift()) + u64(slot)
    occupied += 1
    if child.top() == tree.shift() { unguarded += 1 }
    check_entry(arena, child, edit totals)
  }

  expect occupied >= 2
  counts = node.header(arena, tree)
  expect counts.occupied == occupied and counts.unguarded == unguarded
  if counts.cooldown == 0 {
    expect 4 * occupied > tree.slot_count()
    expect occupied + unguarded < tree.slot_count() or tree.shift() == 12
  }

  totals.nodes[tree.tag] = Fill { occupied, slots: tree.slot_count() }
  totals.cells += 1 + tree.slot_count()
}
