// Walks and edits a tree of entries. An edit returns the entry that takes its subtree's place, and
// leaves it to the caller to resize that one.
import ./arena { Arena }
import ./entry { Entry, empty_entry, highest_difference }
import ./node
import ./rebuild

// Returns the page or the empty entry where an address's walk ends, or none if a guard stops it.
pub fn walk(arena: Arena, root: Entry, address: u64) -> Entry? {
  var at = root
  while at.is_node() { at = node.child(arena, at, try at.slot_for(address)) }
  at
}

// allow(may-not-terminate): each level uses up at least one of a page number's 52 bits.
pub fn walk_length(arena: Arena, tree: Entry, address: u64) -> Int {
  if tree.is_node() and tree.slot_for(address) is some(slot) {
    1 + walk_length(arena, node.child(arena, tree, slot), address)
  } else {
    0
  }
}

// Adds a page that isn't in the tree yet.
// allow(may-not-terminate): each level uses up at least one of a page number's 52 bits.
pub fn insert(edit arena: Arena, tree: Entry, page: Entry) -> Entry {
  if tree.is_empty() { return page }
  slot = tree.slot_for(page.prefix()) else return split_guard(edit arena, tree, page)

  below = insert(edit arena, node.child(arena, tree, slot), page)
  record_change(edit arena, tree, slot, below)
  tree
}

// Removes a page that's in the tree.
// allow(may-not-terminate): each level uses up at least one of a page number's 52 bits.
pub fn remove(edit arena: Arena, tree: Entry, page: u64) -> Entry {
  if not tree.is_node() { return empty_entry }
  slot = tree.slot_for(page) else panic("a mapped page matches every guard above it")

  below = remove(edit arena, node.child(arena, tree, slot), page)
  record_change(edit arena, tree, slot, below)
  if node.header(arena, tree).occupied == 1 { collapse(edit arena, tree) } else { tree }
}

// Stores what an edit left in one of a node's slots.
fn record_change(edit arena: Arena, tree: Entry, slot: Int, below: Entry) {
  resized = rebuild.resize(edit arena, below)
  node.set_child(edit arena, tree, slot, resized)
  node.cool(edit arena, tree)
}

// Replaces a node with its only child, whose guard then covers the node's bits too.
fn collapse(edit arena: Arena, tree: Entry) -> Entry {
  var slot = 0
  while node.child(arena, tree, slot).is_empty() { slot += 1 }
  survivor = node.child(arena, tree, slot)
  node.release(edit arena, tree)
  survivor
}

// Puts a new node at the bit where a page departs from a tree's guard.
fn split_guard(edit arena: Arena, tree: Entry, page: Entry) -> Entry {
  bit = highest_difference(tree.prefix(), page.prefix())

  // Two children make four slots half full, so the node takes a second bit if the guard has one.
  shift = max(bit - 1, tree.top())

  // Rebuilding the new node would rebuild the old tree too, so it has to wait just as long.
  cooldown = if tree.is_node() { node.header(arena, tree).cooldown } else { 0 }
  fork = node.create(edit arena, page.prefix(), shift, bit + 1 - shift, cooldown)
  node.adopt(edit arena, fork, tree)
  node.adopt(edit arena, fork, page)
  node.check_half_full(arena, fork)
  fork
}
