// Resizes nodes, by taking a subtree apart and building it again from its leaves. That lets a node
// change by many bits in one pass, and counts exactly how full the new one will be.
import ./arena { Arena }
import ./entry { Entry, Width, empty_entry, highest_difference, max_width, offset_bits }
import ./frames
import ./leaf
import ./model as models { Model }
import ./node { Header }
import ./pool { Pool }

// A rebuild takes time for every leaf beneath the node, and a few well-placed pages can make a
// small node over a huge subtree look too full and too empty by turns. So a node that's built over
// n leaves isn't rebuilt until there have been n / 8 changes, and each one pays for a fixed share
// of the work.
const leaves_per_change = 8

// Whether a node should widen or narrow, and has cooled down enough to do so.
pub fn is_due(arena: Arena, tree: Entry) -> Bool {
  if not tree.is_node() { return false }
  if tree.width() == 1
      and is_plain_pair([node.child(arena, tree, 0), node.child(arena, tree, 1)], tree.top()) {
    return false
  }

  counts = node.header(arena, tree)
  counts.cooldown == 0
    and (node.is_sparse(counts.occupied, tree.width()) or may_widen(tree, counts))
}

// Whether there are just two leaves, which would each have a guard in a node of two slots. Four
// slots would be half full, but would shorten no walk, and most nodes of a sparse table are like
// this.
fn is_plain_pair(children: [Entry], top: Int) -> Bool {
  children.size == 2 and children.all(child => not child.is_node() and child.top() < top - 1)
}

// This is only a hint, since one half of an unguarded child may be empty. `build` decides.
fn may_widen(tree: Entry, counts: Header) -> Bool {
  tree.shift() > offset_bits
    and tree.width() < max_width
    and node.is_half_full(counts.occupied + counts.unguarded, tree.width() + 1)
}

// Rebuilds a subtree if it's due.
pub fn resize(edit arena: Arena, tree: Entry, model: ProofOnly<Model>) -> Entry {
  if not is_due(arena, tree) { return tree }
  var leaves = List<Entry>()
  dismantle(edit arena, tree, edit leaves)
  build(edit arena, leaves, model)
}

// Rebuilds a whole tree in a new pool of nodes, which leaves none free. The old pool is dropped
// first. Lists are slow to move, so they only get a new pool if a third of theirs is free.
pub fn repack(edit arena: Arena, root: Entry, model: ProofOnly<Model>) -> Entry {
  var leaves = List<Entry>()
  leaves.reserve_exact(arena.nodes.cells_in_use())
  dismantle(edit arena, root, edit leaves)
  arena.nodes = Pool.new()
  arena.nodes = Pool.with_room(4 * leaves.size)
  tree = if leaves.is_empty() { empty_entry } else { build(edit arena, leaves, model) }
  if not arena.lists.is_wasteful() { return tree }

  room = 4 * arena.lists.cells_in_use()
  old_lists = replace(edit arena.lists, Pool.with_room(room))
  move_lists(edit arena, old_lists, tree)
}

// allow(may-not-terminate): each level uses up at least one of a page number's 52 bits.
fn move_lists(edit arena: Arena, from: Pool<1>, tree: Entry) -> Entry {
  if not tree.is_node() {
    return if tree.is_list() { frames.move_in(edit arena, from, tree) } else { tree }
  }

  for slot in 0..tree.slot_count() {
    moved = move_lists(edit arena, from, node.child(arena, tree, slot))
    node.set_child(edit arena, tree, slot, moved)
  }

  tree
}

// Narrows a list that's down to a quarter, by building its pages into whatever suits them now.
pub fn resize_list(edit arena: Arena, list: Entry, model: ProofOnly<Model>) -> Entry {
  if not node.is_sparse(frames.count(arena, list), list.width()) { return list }
  tight = leaf.tightened(edit arena, list, model)
  if tight.span() == 1 {
    frame = frames.get(arena, tight, tight.start()) else panic("a tight list starts with a page")
    frames.release(edit arena, tight)
    return Entry.page(tight.start(), frame)
  }

  if leaf.merge(edit arena, [tight], model) is some(narrower) { return narrower }
  var pages = List<Entry>()
  leaf.split(edit arena, tight, edit pages, model, proof_only(tight.first()))
  build(edit arena, pages, model)
}

// Releases a tree's nodes, and lists its leaves in order of address.
// allow(may-not-terminate): each level uses up at least one of a page number's 52 bits.
fn dismantle(edit arena: Arena, tree: Entry, edit leaves: List<Entry>) {
  if tree.is_node() {
    for slot in 0..tree.slot_count() {
      dismantle(edit arena, node.child(arena, tree, slot), edit leaves)
    }

    node.release(edit arena, tree)
  } else if not tree.is_empty() {
    leaves.push(tree)
  }
}

// Builds a tree of leaves that are in order, with every node as wide as it may be, unless it only
// has to tell two leaves apart.
//
// A node with c children takes at most 2c + 1 cells, which is at most 5(c - 1). The c - 1 of all
// the nodes add up to one less than the number of leaves, so they take under 5 cells a leaf.
// allow(may-not-terminate): each call uses up one of a page number's 52 bits, or splits a leaf.
pub fn build(edit arena: Arena, leaves: [Entry], model: ProofOnly<Model>) -> Entry {
  require not leaves.is_empty()

  if leaves.size == 1 { return leaves[0] }
  if leaf.merge(edit arena, leaves, model) is some(merged) { return merged }

  top = highest_difference(leaves[0].start(), leaves[leaves.size - 1].last_page()) + 1
  width = if is_plain_pair(leaves, top) { 1 } else { widest_half_full(leaves, top) }
  shift = top - width
  if leaves.any(each_leaf => each_leaf.top() > shift) {
    pieces = split_above(edit arena, leaves, shift, model)
    return build(edit arena, pieces, model)
  }

  tree = node.create(edit arena, leaves[0].start(), shift, width, leaves.size / leaves_per_change)
  var start = 0
  for end in 1..=leaves.size {
    if end == leaves.size or leaves[end].start() >> shift != leaves[start].start() >> shift {
      subtree = build(edit arena, leaves[start..end], model)
      node.adopt(edit arena, tree, subtree)
      start = end
    }
  }

  node.check_half_full(arena, tree)
  tree
}

// Splits each leaf that wouldn't fit in one slot. Its pages can merge again beneath their slots.
fn split_above(
  edit arena: Arena,
  leaves: [Entry],
  shift: Int,
  model: ProofOnly<Model>,
) -> List<Entry> {
  var pieces = List<Entry>()
  for whole in leaves {
    if whole.top() > shift {
      leaf.split(edit arena, whole, edit pieces, model, proof_only(leaves[0].first()))
    } else {
      pieces.push(whole)
    }
  }

  pieces
}

// Returns the most index bits, from `top` down, that leave a node of these leaves at least half
// full. A leaf counts for two slots at most, so the answer is exact only if each one fits in a
// slot.
fn widest_half_full(leaves: [Entry], top: Int) -> Width {
  // Two neighbors are in different slots once the index takes in the highest bit where they differ.
  // So are the two ends of a leaf.
  var partings = [0; 64]
  for at, current in leaves {
    if at > 0 {
      partings[highest_difference(leaves[at - 1].last_page(), current.start())] += 1
    }

    partings[current.top() - 1] += 1
  }

  // Another bit never makes a node fuller, so the search can stop at the first that's too many.
  var width = 0, occupied = 1
  while width < min(top - offset_bits, max_width) {
    occupied += partings[top - width - 1]
    if not node.is_half_full(occupied, width + 1) { break }
    width += 1
  }

  width
}
