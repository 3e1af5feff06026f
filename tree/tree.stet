// Walks and edits a tree of entries. An edit returns the entry that takes its subtree's place, and
// leaves it to the caller to resize that one.
import ./arena { Arena }
import ./entry { Bit, Entry, empty_entry, highest_difference, max_width }
import ./frames
import ./leaf
import ./model as models { Area, Model }
import ./node
import ./rebuild

// Where a walk ends: at a leaf or an empty entry, which is the root or else is in a node's slot.
pub data Spot { entry: Entry, parent: Entry, cell: Int }

// Returns where an address's walk ends, or none if a guard stops it.
pub inline fn walk(arena: Arena, root: Entry, address: u64) -> Spot? {
  if not root.is_node() { return Spot { entry: root, parent: empty_entry, cell: 0 } }
  first_cell = root.cell_of(try root.slot_for(address))
  first = node.entry_in(arena, first_cell)

  // In a sparse table, about half of the walks go on from here, and few go any further. The
  // processor can't guess which half, and a wrong guess would cost it a whole trip to memory.
  var cell = first.step_from(first_cell, address)
  var parent = if cell == first_cell { root } else { first }

  var at = node.entry_in(arena, cell)
  while at.is_node() {
    parent = at
    cell = at.cell_of(try at.slot_for(address))
    at = node.entry_in(arena, cell)
  }

  Spot { entry: at, parent, cell }
}

// Most pages of an object or a heap only lengthen the leaf where their walk ends, and no node needs
// to hear of it. This adds a page in that way if it can, and returns whether it did.
pub inline fn insert_in_place(
  edit arena: Arena,
  spot: Spot,
  page: u64,
  frame: u64,
  model: ProofOnly<Model>,
) -> Bool {
  if not spot.keeps_a_guard(page) { return false }
  longer = leaf.append(edit arena, spot.entry, page, frame, model) else return false
  node.store(edit arena, spot.cell, longer, proof_only(spot.parent))
  true
}

// Likewise removes a page from the leaf that has it, unless that has to go, split or narrow.
pub inline fn remove_in_place(edit arena: Arena, spot: Spot, page: u64) -> Bool {
  if spot.entry.is_list() {
    if node.is_sparse(frames.count(arena, spot.entry) - 1, spot.entry.width()) { return false }
    frames.clear(edit arena, spot.entry, page)
    return true
  }

  shorter = leaf.trimmed(spot.entry, page) else return false
  if not spot.keeps_a_guard(spot.entry.last_page()) { return false }
  node.store(edit arena, spot.cell, shorter, proof_only(spot.parent))
  true
}

// Whether a leaf that ended at this page would be in a node's slot with a guard. The node counts
// its children that have none.
fn Spot.keeps_a_guard(self, last_page: u64) -> Bool {
  @parent.is_node() and (@entry.start() ^ last_page) >> (@parent.shift() - 1) == 0
}

// A list counts as a node, since a slot is read from it.
// allow(may-not-terminate): each level uses up at least one of a page number's 52 bits.
pub fn walk_length(arena: Arena, tree: Entry, address: u64) -> Int {
  if not tree.is_node() {
    return Int(tree.is_list() and tree.offset_of(address) is not none)
  }

  slot = tree.slot_for(address) else return 0
  1 + walk_length(arena, node.child(arena, tree, slot), address)
}

// Adds a page that isn't in the tree yet.
// allow(may-not-terminate): each level uses up at least one of a page number's 52 bits.
pub fn insert(
  edit arena: Arena,
  tree: Entry,
  page: Entry,
  model: ProofOnly<Model>,
  area: ProofOnly<Area>,
) -> Entry {
  if tree.is_empty() { return page }
  if not tree.is_node() { return insert_at_leaf(edit arena, tree, page, model, area) }
  slot = tree.slot_for(page.start()) else return insert_beside(edit arena, tree, page)

  below =
    insert(edit arena, node.child(arena, tree, slot), page, model, proof_only(tree.slot_area(slot)))
  record_change(edit arena, tree, slot, below, model)
  tree
}

// Removes a page that's in the tree.
// allow(may-not-terminate): each level uses up at least one of a page number's 52 bits.
pub fn remove(
  edit arena: Arena,
  tree: Entry,
  page: u64,
  model: ProofOnly<Model>,
  area: ProofOnly<Area>,
) -> Entry {
  if not tree.is_node() { return remove_at_leaf(edit arena, tree, page, model, area) }
  slot = tree.slot_for(page) else panic("a mapped page matches every guard above it")

  below =
    remove(edit arena, node.child(arena, tree, slot), page, model, proof_only(tree.slot_area(slot)))
  record_change(edit arena, tree, slot, below, model)
  if node.occupied(arena, tree) == 1 { collapse(edit arena, tree) } else { tree }
}

fn insert_at_leaf(
  edit arena: Arena,
  tree: Entry,
  page: Entry,
  model: ProofOnly<Model>,
  area: ProofOnly<Area>,
) -> Entry {
  if leaf.is_far(tree, page.start()) { return insert_beside(edit arena, tree, page) }
  if leaf.add(edit arena, tree, page, model) is some(longer) { return longer }

  both = if page.start() < tree.start() { [page, tree] } else { [tree, page] }
  if highest_difference(tree.start(), page.start()) < tree.top() {
    return rebuild.build(edit arena, both, model, area)
  }

  leaf.merge(edit arena, both, model) else insert_beside(edit arena, tree, page)
}

fn remove_at_leaf(
  edit arena: Arena,
  tree: Entry,
  page: u64,
  model: ProofOnly<Model>,
  area: ProofOnly<Area>,
) -> Entry {
  if tree.is_list() {
    frames.clear(edit arena, tree, page)
    return rebuild.resize_list(edit arena, tree, model, area)
  }

  (before, after) = leaf.around(tree, page)
  if before.is_empty() { return after }
  if after.is_empty() { return before }
  rebuild.build(edit arena, [before, after], model, area)
}

// Stores what an edit left in one of a node's slots.
fn record_change(edit arena: Arena, tree: Entry, slot: Int, below: Entry, model: ProofOnly<Model>) {
  resized = rebuild.resize(edit arena, below, model, proof_only(tree.slot_area(slot)))
  node.set_child(edit arena, tree, slot, resized)
  node.cool(edit arena, tree)
}

// Replaces a node with its only child, whose guard then covers the node's bits too.
fn collapse(edit arena: Arena, tree: Entry) -> Entry {
  var slot = 0
  while node.child(arena, tree, slot).is_empty() { slot += 1 }
  survivor = node.child(arena, tree, slot)
  node.release(edit arena, tree)
  survivor
}

// Adds a page that doesn't match a tree's guard.
fn insert_beside(edit arena: Arena, tree: Entry, page: Entry) -> Entry {
  bit = highest_difference(tree.start(), page.start())
  can_widen = tree.is_node()
    and bit == tree.top()
    and tree.width() < max_width
    and node.is_half_full(node.occupied(arena, tree) + 1, tree.width() + 1)

  parent = if can_widen {
    widen_upward(edit arena, tree)
  } else {
    split_guard(edit arena, tree, bit)
  }

  node.adopt(edit arena, parent, page)
  node.check_half_full(arena, parent)
  parent
}

// Turns the last bit of a node's guard into an index bit. That leaves the children as they are, so
// unlike a rebuild it needn't wait for the node to cool down.
fn widen_upward(edit arena: Arena, tree: Entry) -> Entry {
  cooldown = node.cooldown(arena, tree)
  wider = node.create(edit arena, tree.start(), tree.shift(), tree.width() + 1, cooldown)
  for slot in 0..tree.slot_count() {
    child = node.child(arena, tree, slot)
    if not child.is_empty() { node.adopt(edit arena, wider, child) }
  }

  node.release(edit arena, tree)
  wider
}

// Returns a new node above a tree, whose index begins at this bit of the tree's guard.
fn split_guard(edit arena: Arena, tree: Entry, bit: Bit) -> Entry {
  // Two children make four slots half full, so the node takes a second bit if the guard has one.
  // Two leaves would gain nothing from that.
  shift = if tree.is_node() { max(bit - 1, tree.top()) } else { bit }

  // Rebuilding the new node would rebuild the old tree too, so it has to wait just as long.
  cooldown = node.cooldown(arena, tree)
  fork = node.create(edit arena, tree.start(), shift, bit + 1 - shift, cooldown)
  node.adopt(edit arena, fork, tree)
  fork
}
