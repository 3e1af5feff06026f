// Walks and edits a tree of entries. An edit returns the entry that takes its subtree's place, and
// leaves it to the caller to resize that one.
import ./arena { Arena }
import ./build { build }
import ./entry { Bit, Entry, empty_entry, highest_difference, max_width, number_of }
import ./frames
import ./leaf { is_page }
import ./lists
import ./model as models { Area, Model, around, everywhere }
import ./node { child_of, is_live, occupancy }
import ./pool { Pool }
import ./rebuild
import ./subtree { has_children, holds, is_tree }

part proofs/tree

// Where a walk ends: at a leaf or an empty entry, which is the root or else is in a node's slot.
pub data Spot { entry: Entry, parent: Entry, cell: Int }

// Returns where an address's walk ends, or none if a guard stops it.
pub inline fn walk(arena: Arena, root: Entry, address: u64, model: ProofOnly<Model>) -> Spot? {
  proved require holds(arena, root, model, everywhere())
  claim never panics
  claim if result is some(spot) {
    spot.ends_the_walk(arena, root, model, address)
  } else {
    model.get(address >> 12) is none
  }

  if not root.is_node() { return Spot { entry: root, parent: empty_entry, cell: 0 } }
  proof takes_a_step(arena, root, model, address)
  first_cell = root.cell_of(try root.slot_for(address))
  first = node.entry_in(arena, first_cell)

  // In a sparse table, about half of the walks go on from here, and few go any further. The
  // processor can't guess which half, and a wrong guess would cost it a whole trip to memory.
  proof {
    if first.is_node() { takes_a_step(arena, first, model, address) }
  }

  var cell = first.step_from(first_cell, address)
  var parent = if cell == first_cell { root } else { first }

  var at = node.entry_in(arena, cell)
  while at.is_node() {
    invariant Spot { entry: at, parent, cell }.is_on_the_walk(arena, root, model, address)
    decreases max(parent.area().size(), 0)

    proof takes_a_step(arena, parent, model, address)
    proof takes_a_step(arena, at, model, address)
    parent = at
    cell = at.cell_of(try at.slot_for(address))
    at = node.entry_in(arena, cell)
  }

  Spot { entry: at, parent, cell }
}

// Returns the physical address for the address whose walk ended here, or none if it faults.
pub inline fn Spot.translate(self, arena: Arena, address: u64, model: ProofOnly<Model>) -> u64? {
  proved require holds(arena, @entry, model, @area()),
    not @entry.is_node(),
    @area().has(address >> 12)
  claim models.is_answer(result, model.get(address >> 12), address)
  claim never panics

  proof {
    if @entry.area().has(address >> 12) {
      leaf.answers_as_the_model(arena.lists, @entry, model, address >> 12)
    }
  }

  leaf.translate(arena, @entry, address)
}

// Most pages of an object or a heap only lengthen the leaf where their walk ends, and no node needs
// to hear of it. This adds a page in that way if it can, and returns whether it did.
pub inline fn insert_in_place(
  edit arena: Arena,
  spot: Spot,
  page: u64,
  frame: u64,
  model: ProofOnly<Model>,
  root: ProofOnly<Entry>,
) -> Bool {
  proved require holds(arena, root, model.without(page >> 12), everywhere())
  proved require spot.ends_the_walk(arena, root, model.without(page >> 12), page)
  proved require frame % 4096 == 0, model.get(page >> 12) == frame >> 12
  claim if result {
    holds(arena, root, model, everywhere())
  } else {
    arena.has_the_blocks_of(old arena)
  }

  if not spot.keeps_a_guard(page) { return false }
  longer = leaf.append(edit arena, spot.entry, page, frame, model) else return false
  spec edited = arena
  proof subtree.spares_its_parent(old arena, edited, spot.parent, spot.slot())
  node.store(edit arena, spot.cell, longer, proof_only(spot.parent))
  proof subtree.still_holds(edited, arena, longer, model, model, spot.area())
  proof edits_in_place(old arena, arena, root, spot, model.without(page >> 12), model, page)
  true
}

// Likewise removes a page from the leaf that has it, unless that has to go, split or narrow.
pub inline fn remove_in_place(
  edit arena: Arena,
  spot: Spot,
  page: u64,
  model: ProofOnly<Model>,
  root: ProofOnly<Entry>,
) -> Bool {
  proved require holds(arena, root, model, everywhere()),
    spot.ends_the_walk(arena, root, model, page)
  proved require model.get(page >> 12) is not none
  claim if result {
    holds(arena, root, model.without(page >> 12), everywhere())
  } else {
    arena.has_the_blocks_of(old arena)
  }

  spec fewer = model.without(page >> 12)
  if spot.entry.is_list() {
    if node.is_sparse(frames.count(arena, spot.entry) - 1, spot.entry.width()) { return false }
    leaf.clear(edit arena, spot.entry, page, model)
    proof {
      if root.is_node() {
        edits_in_place(old arena, arena, root, spot, model, fewer, page)
      }
    }

    return true
  }

  shorter = leaf.trimmed(spot.entry, page) else return false
  if not spot.keeps_a_guard(spot.entry.last_page()) { return false }
  node.store(edit arena, spot.cell, shorter, proof_only(spot.parent))
  proof edits_in_place(old arena, arena, root, spot, model, fewer, page)
  true
}

// Whether a leaf that ended at this page would be in a node's slot with a guard. The node counts
// its children that have none.
fn Spot.keeps_a_guard(self, last_page: u64) -> Bool {
  @parent.is_node() and (@entry.start() ^ last_page) >> (@parent.shift() - 1) == 0
}

// A list counts as a node, since a slot is read from it.
// allow(deep-input): each level uses up at least one of a page number's 52 bits.
pub fn walk_length(
  arena: Arena,
  tree: Entry,
  address: u64,
  model: ProofOnly<Model>,
  bits: ProofOnly<Int>,
) -> Int {
  proved require 0 <= bits <= 52, holds(arena, tree, model, around(address >> 12, bits))

  // Each level uses up at least one of the bits that are left.
  claim 0 <= result <= bits
  claim terminates
  spec left = bits
  decreases left

  proof {
    if tree.is_list() and not tree.is_node() { leaf.counts_its_pages(arena.lists, tree, model) }
  }

  proof models.around_is_one_page(address >> 12)
  if not tree.is_node() {
    return Int(tree.is_list() and tree.offset_of(address) is not none)
  }

  slot = tree.slot_for(address) else return 0
  proof {
    takes_a_step(arena, tree, model, address)
    entry.slot_is_around(tree, slot, address >> 12)
  }

  1 + walk_length(
    arena,
    node.child(arena, tree, slot),
    address,
    model,
    proof_only(tree.shift() - 12),
  )
}

// Adds a page that isn't in the tree yet. Here and below, the model is the one that has the page.
// allow(deep-input): each level uses up at least one of a page number's 52 bits.
pub fn insert(
  edit arena: Arena,
  tree: Entry,
  page: Entry,
  model: ProofOnly<Model>,
  area: ProofOnly<Area>,
) -> Entry {
  proved require holds(arena, tree, model.without(page.first()), area)
  proved require is_page(page, model), area.has(page.first()), area.is_aligned()
  claim holds(arena, result, model, area)
    and not result.is_empty()
    and arena.keeps_outside(old arena, area)
  claim terminates
  decreases max(tree.area().size(), 0)

  if tree.is_empty() { return page }
  if not tree.is_node() { return insert_at_leaf(edit arena, tree, page, model, area) }
  proof entry.a_page_is_all_prefix(page)
  proof misses_just_outside(tree, page.start())
  slot = tree.slot_for(page.start()) else return insert_beside(
    edit arena,
    tree,
    page,
    proof_only(model.without(page.first())),
    model,
    area,
  )

  proof subtree.goes_down(arena, tree, model.without(page.first()), slot)
  below =
    insert(edit arena, node.child(arena, tree, slot), page, model, proof_only(tree.slot_area(slot)))
  spec edited = arena
  proof subtree.spares_its_parent(old arena, edited, tree, slot)
  record_change(edit arena, tree, slot, below, model)
  proof subtree.keeps_the_rest(
    old arena,
    edited,
    arena,
    tree,
    model.without(page.first()),
    model,
    slot,
  )
  tree
}

// Removes a page that's in the tree.
// allow(deep-input): each level uses up at least one of a page number's 52 bits.
pub fn remove(
  edit arena: Arena,
  tree: Entry,
  page: u64,
  model: ProofOnly<Model>,
  area: ProofOnly<Area>,
) -> Entry {
  proved require holds(arena, tree, model, area),
    page % 4096 == 0,
    model.get(page >> 12) is not none
  proved require area.has(page >> 12), area.is_aligned()
  claim holds(arena, result, model.without(page >> 12), area)
    and arena.keeps_outside(old arena, area)
  claim terminates
  decreases max(tree.area().size(), 0)

  if not tree.is_node() { return remove_at_leaf(edit arena, tree, page, model, area) }
  proof entry.slot_for_finds_the_area(tree, page)
  slot = tree.slot_for(page) else panic("a mapped page matches every guard above it")

  spec fewer = model.without(page >> 12)
  proof subtree.goes_down(arena, tree, model, slot)
  below =
    remove(edit arena, node.child(arena, tree, slot), page, model, proof_only(tree.slot_area(slot)))
  spec edited = arena
  proof subtree.spares_its_parent(old arena, edited, tree, slot)
  record_change(edit arena, tree, slot, below, proof_only(fewer))
  proof subtree.keeps_the_rest(old arena, edited, arena, tree, model, fewer, slot)
  if node.occupied(arena, tree) == 1 { collapse(edit arena, tree, proof_only(fewer)) } else { tree }
}

fn insert_at_leaf(
  edit arena: Arena,
  tree: Entry,
  page: Entry,
  model: ProofOnly<Model>,
  area: ProofOnly<Area>,
) -> Entry {
  proved require holds(arena, tree, model.without(page.first()), area),
    not tree.is_empty(),
    not tree.is_node()
  proved require is_page(page, model), area.has(page.first()), area.is_aligned()
  claim holds(arena, result, model, area)
    and not result.is_empty()
    and arena.keeps_outside(old arena, area)

  proof entry.a_page_is_all_prefix(page)
  if leaf.is_far(tree, page.start()) {
    return insert_beside(
      edit arena,
      tree,
      page,
      proof_only(model.without(page.first())),
      model,
      area,
    )
  }

  if leaf.add(edit arena, tree, page, model) is some(longer) { return longer }

  both = if page.start() < tree.start() { [page, tree] } else { [tree, page] }
  proof leaf.still_maps(arena.lists, arena.lists, tree, model.without(page.first()), model)
  proof leaf.two_make_a_row(both[0], both[1], model)
  if highest_difference(tree.start(), page.start()) < tree.top() {
    return build(edit arena, both, model, area)
  }

  leaf.merge(edit arena, both, model)
    else insert_beside(edit arena, tree, page, proof_only(model.without(page.first())), model, area)
}

fn remove_at_leaf(
  edit arena: Arena,
  tree: Entry,
  page: u64,
  model: ProofOnly<Model>,
  area: ProofOnly<Area>,
) -> Entry {
  proved require holds(arena, tree, model, area),
    page % 4096 == 0,
    model.get(page >> 12) is not none
  proved require area.has(page >> 12), area.is_aligned(), not tree.is_node()
  claim holds(arena, result, model.without(page >> 12), area)
    and arena.keeps_outside(old arena, area)

  spec fewer = model.without(page >> 12)
  if tree.is_list() {
    leaf.clear(edit arena, tree, page, model)
    return lists.narrow(edit arena, tree, proof_only(fewer), area)
  }

  cut_out(edit arena, tree, number_of(page), number_of(page) + 1, proof_only(fewer), area)
}

// Returns a tree of what's left of a run without the pages numbered from `first` up to `end`. The
// model is the one that has lost them.
pub fn cut_out(
  edit arena: Arena,
  run: Entry,
  first: Int,
  end: Int,
  model: ProofOnly<Model>,
  area: ProofOnly<Area>,
) -> Entry {
  proved require run.is_valid_leaf(), not run.is_list(), run.first() <= first < end <= run.end()
  proved require area.is_aligned(),
    models.is_all_of(run.area(), model, area),
    models.is_vacant(model, first, end)
  proved require leaf.is_run(model, run.first(), first, run.frame())
  proved require leaf.is_run(model, end, run.end(), run.frame() + end - run.first())
  claim holds(arena, result, model, area) and arena.keeps_outside(old arena, area)

  before = leaf.part(run, run.first_number(), first)
  after = leaf.part(run, end, run.end_number())
  if before.is_empty() { return after }
  if after.is_empty() { return before }
  proof leaf.two_make_a_row(before, after, model)
  build(edit arena, [before, after], model, area)
}

// Stores what an edit left in one of a node's slots.
pub fn record_change(
  edit arena: Arena,
  tree: Entry,
  slot: Int,
  below: Entry,
  model: ProofOnly<Model>,
  changes: Int = 1,
) {
  proved require is_live(arena.nodes, tree),
    0 <= slot < tree.slot_count(),
    holds(arena, below, model, tree.slot_area(slot))
  claim holds(arena, child_of(arena.nodes, tree, slot), model, tree.slot_area(slot))
  claim subtree.edits_slots(old arena, arena, tree, slot, slot + 1)
  claim occupancy(arena.nodes, tree) >= occupancy(old arena.nodes, tree) - Int(below.is_empty())

  proof entry.slot_is_around(tree, slot, tree.slot_first(slot))
  resized = rebuild.resize(edit arena, below, model, proof_only(tree.slot_area(slot)))
  spec edited = arena
  proof subtree.spares_its_parent(old arena, edited, tree, slot)
  node.set_child(edit arena, tree, slot, resized)
  node.cool(edit arena, tree, changes)
  proof subtree.still_holds(edited, arena, resized, model, model, tree.slot_area(slot))
}

// Replaces a node with its only child, whose guard then covers the node's bits too.
pub fn collapse(edit arena: Arena, tree: Entry, model: ProofOnly<Model>) -> Entry {
  proved require is_live(arena.nodes, tree),
    has_children(arena, tree, model, tree.slot_count()),
    occupancy(arena.nodes, tree) == 1
  claim holds(arena, result, model, tree.area()) and arena.keeps_outside(old arena, tree.area())

  var slot = 0
  while node.child(arena, tree, slot).is_empty() {
    invariant 0 <= slot < tree.slot_count()
      and node.filled(node.children_of(arena.nodes, tree)[..slot]) == 0
    decreases tree.slot_count() - slot

    slot += 1
  }

  survivor = node.child(arena, tree, slot)
  proof is_its_only_child(arena, tree, model, slot)
  node.release(edit arena, tree)
  proof subtree.still_holds(old arena, arena, survivor, model, model, tree.slot_area(slot))
  survivor
}

// Adds a run that's wholly on the other side of one bit of a tree's guard.
pub fn insert_beside(
  edit arena: Arena,
  tree: Entry,
  run: Entry,
  was: ProofOnly<Model>,
  now: ProofOnly<Model>,
  area: ProofOnly<Area>,
) -> Entry {
  proved require holds(arena, tree, was, area), not tree.is_empty()
  proved require leaf.is_new_run(run, was, now), area.has(run.first()), area.is_aligned()
  proved require tree.start() != run.start(),
    highest_difference(tree.start(), run.start()) >= max(tree.top(), run.top())
  claim holds(arena, result, now, area) and arena.keeps_outside(old arena, area)

  // Apart from a rebuild, this is the only way that a node is made.
  claim result.is_node() and 2 * occupancy(arena.nodes, result) >= result.slot_count()

  bit = highest_difference(tree.start(), run.start())
  proof parts_at(tree, run, area, bit)
  can_widen = tree.is_node()
    and bit == tree.top()
    and run.top() <= tree.shift()
    and tree.width() < max_width
    and node.is_half_full(node.occupied(arena, tree) + 1, tree.width() + 1)

  parent = if can_widen {
    widen_upward(edit arena, tree, was)
  } else {
    split_guard(edit arena, tree, bit, max(tree.top(), run.top()), was)
  }

  spec made = arena
  spec slot = node.slot_of(parent, run.start())
  proof {
    entry.slot_for_finds_the_area(parent, run.start())
    entry.slot_is_around(parent, slot, run.first())
    entry.is_within_its_prefix(run, parent.shift())
    subtree.has_the_child(made, parent, was, parent.slot_count(), slot)
  }

  prove child_of(made.nodes, parent, slot).is_empty()
  node.adopt(edit arena, parent, run)
  proof subtree.becomes_a_child(made, made, arena, parent, slot, run, was, now, parent.slot_count())
  proof subtree.is_its_children(arena, parent, now)
  parent
}

// Turns the last bit of a node's guard into an index bit. That leaves the children as they are, so
// unlike a rebuild it needn't wait for the node to cool down.
fn widen_upward(edit arena: Arena, tree: Entry, model: ProofOnly<Model>) -> Entry {
  proved require tree.is_node(),
    tree.top() < 64,
    holds(arena, tree, model, around(tree.first(), tree.top() - 11))
  claim is_fork(arena, result, model, tree.first(), tree.top())
    and arena.keeps_outside(old arena, result.area())
  claim result.shift() == tree.shift()
    and result.width() == tree.width() + 1
    and occupancy(arena.nodes, result) == occupancy(old arena.nodes, tree)

  wait = node.wait_of(arena, tree)
  wider = node.create(edit arena, tree.start(), tree.shift(), tree.width() + 1, wait)
  spec offset = node.slot_of(wider, tree.start())
  spec made = arena
  proof {
    is_one_half(tree, wider)
    subtree.has_no_children(arena.nodes, wider)
    subtree.skips_vacant_slots(arena, wider, model, 0, offset)
  }

  for slot in 0..tree.slot_count() {
    invariant is_live(arena.nodes, wider) and has_children(arena, wider, model, offset + slot)
    invariant arena.nodes.keeps_all_but(old arena.nodes, wider.block())
    invariant every other in 0..wider.slot_count() {
      offset <= other < offset + slot or child_of(arena.nodes, wider, other).is_empty()
    }

    invariant occupancy(arena.nodes, wider)
      == node.filled(node.children_of(old arena.nodes, tree)[..slot])

    child = node.child(arena, tree, slot)
    spec before = arena
    proof {
      entry.parts_add(wider.first(), tree.shift(), offset, slot)
      entry.parts_add(wider.first(), tree.shift(), offset, slot + 1)
      subtree.goes_down(old arena, tree, model, slot)
      subtree.still_holds(old arena, arena, child, model, model, tree.slot_area(slot))
    }

    if not child.is_empty() {
      proof subtree.starts_in_its_slot(arena, wider, offset + slot, child, model)
      node.adopt(edit arena, wider, child)
      proof subtree.becomes_a_child(
        before,
        before,
        arena,
        wider,
        offset + slot,
        child,
        model,
        model,
        offset + slot,
      )
    }

    proof {
      if child.is_empty() {
        subtree.skips_vacant_slots(arena, wider, model, offset + slot, offset + slot + 1)
      }
    }
  }

  proof subtree.skips_vacant_slots(
    arena,
    wider,
    model,
    offset + tree.slot_count(),
    wider.slot_count(),
  )
  spec filled = arena
  node.release(edit arena, tree)
  proof subtree.keeps_its_children(filled, arena, wider, model, wider.slot_count())
  wider
}

// Returns a new node above a tree, whose index begins at this bit of the tree's guard.
fn split_guard(
  edit arena: Arena,
  tree: Entry,
  bit: Bit,
  lowest_shift: Int,
  model: ProofOnly<Model>,
) -> Entry {
  proved require not tree.is_empty(),
    bit >= lowest_shift >= max(tree.top(), 12),
    holds(arena, tree, model, around(tree.first(), bit - 11))
  claim is_fork(arena, result, model, tree.first(), bit)
    and arena.keeps_outside(old arena, result.area())
  claim result.shift() >= lowest_shift
    and result.width() <= 2
    and occupancy(arena.nodes, result) == 1

  // Two children make four slots half full, so the node takes a second bit if the guard has one.
  // Two leaves would gain nothing from that.
  shift = if tree.is_node() { max(bit - 1, lowest_shift) } else { bit }
  wait = node.wait_of(arena, tree).for_a_new_parent()
  fork = node.create(edit arena, tree.start(), shift, bit + 1 - shift, wait)
  spec slot = node.slot_of(fork, tree.start())
  spec made = arena
  proof {
    entry.slot_for_finds_the_area(fork, tree.start())
    entry.slot_is_around(fork, slot, tree.first())
    entry.is_within_its_prefix(tree, shift)
    models.around_nests(tree.first(), shift - 12, bit - 12)
    subtree.skips_vacant_slots(arena, fork, model, 0, slot)
    subtree.still_holds(old arena, arena, tree, model, model, fork.slot_area(slot))
  }

  node.adopt(edit arena, fork, tree)
  proof subtree.becomes_a_child(made, made, arena, fork, slot, tree, model, model, slot)
  proof subtree.skips_vacant_slots(arena, fork, model, slot + 1, fork.slot_count())
  fork
}

pub spec fn Spot.slot(self) -> Int { @cell - @parent.block() }

// Returns the pages that belong where a spot is.
pub spec fn Spot.area(self) -> Area {
  if @parent.is_node() { @parent.slot_area(@slot()) } else { everywhere() }
}

pub spec fn Spot.ends_the_walk(
  self,
  arena: Arena,
  root: Entry,
  model: Model,
  address: u64,
) -> Bool {
  not @entry.is_node()
    and if root.is_node() {
      @is_on_the_walk(arena, root, model, address)
    } else {
      @entry == root and @parent.is_empty()
    }
}

// Whether a spot is the slot that an address has in a node that its walk goes through.
pub spec fn Spot.is_on_the_walk(
  self,
  arena: Arena,
  root: Entry,
  model: Model,
  address: u64,
) -> Bool {
  @parent.is_node()
    and is_tree(arena.nodes, arena.lists, @parent, model)
    and last_node(arena.nodes, @parent, address) == last_node(arena.nodes, root, address)
    and @parent.slot_for(address) == @slot()
    and @entry == child_of(arena.nodes, @parent, @slot())
    and holds(arena, @entry, model, @area())
    and @area().has(address >> 12)
}

// Returns the last node that an address's walk reads a slot from, or none if a guard stops it.
pub spec fn last_node(nodes: Pool<2>, tree: Entry, address: u64) -> Entry? {
  opaque

  decreases max(tree.area().size(), 0)

  below = child_of(nodes, tree, try tree.slot_for(address))
  if below.is_node() and 0 <= below.area().size() < tree.area().size() {
    last_node(nodes, below, address)
  } else {
    tree
  }
}

// Whether a node's index begins at this bit, and its children are all in the same half as `first`.
spec fn is_fork(arena: Arena, fork: Entry, model: Model, first: Int, bit: Int) -> Bool {
  first >= 0
    and bit >= 12
    and is_live(arena.nodes, fork)
    and fork.area() == around(first, bit - 11)
    and has_children(arena, fork, model, fork.slot_count())
    and every slot in 0..fork.slot_count() {
      child_of(arena.nodes, fork, slot).is_empty()
        or around(first, bit - 12).contains(fork.slot_area(slot))
    }
}
