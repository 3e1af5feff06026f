// Resizes nodes, by taking a subtree apart and building it again from its leaves. That lets a node
// change by many bits in one pass, and counts exactly how full the new one will be.
//
// A node that was made above a large, cooling one can be resized without waiting for it, by leaving
// it whole. It's then one *piece* of the new subtree, just as each leaf is. A large range's
// nodes are left whole in the same way, if they lie well beneath the one that's resized.
import ./arena { Arena }
import ./entry { Entry, Width, empty_entry, highest_difference, max_width, offset_bits }
import ./frames
import ./leaf { covers, hull }
import ./model as models { Area, Model, around, everywhere, mapped }
import ./node { Header, child_of, is_live, occupancy }
import ./pool { Pool }
import ./ring
import ./solid
import ./subtree { are_trees, has_children, holds, is_empty_from }

part proofs/rebuild

// A rebuild takes time for every piece beneath the node, and a few well-placed pages can make a
// small node over a huge subtree look too full and too empty by turns. So a node that's built over
// n pieces isn't rebuilt until there have been n / 8 changes, and each one pays for a fixed share
// of the work.
const pieces_per_change = 8

// Whether a node should widen or narrow, and has cooled down enough to do so. Needless cuts don't
// wait, since reads pay for each of them and end no wait. Undoing them only makes slots larger, and
// those can't get smaller again without a wait.
pub fn is_due(arena: Arena, tree: Entry) -> Bool {
  if not tree.is_node() { return false }
  if tree.width() == 1
      and is_plain_pair([node.child(arena, tree, 0), node.child(arena, tree, 1)], tree.top()) {
    return false
  }

  counts = node.header(arena, tree)
  if has_needless_cuts(arena, tree, counts) { return true }
  counts.cooldown == 0
    and (node.is_sparse(counts.occupied, tree.width()) or may_widen(tree, counts))
}

// Whether a node cuts solid runs more finely than it needs to, as it may once their holes have been
// filled, or when they've come after it was built.
fn has_needless_cuts(arena: Arena, tree: Entry, counts: Header) -> Bool {
  if counts.solid_slots == 0 { return false }
  if counts.solid_pairs >= solid.too_many_slots { return true }

  // A node that's too small for that goes when one run could take its place.
  if tree.slot_count() > 2 * solid.too_many_slots { return false }
  var whole = empty_entry
  for slot in 0..tree.slot_count() {
    next = node.child(arena, tree, slot)
    if next.is_empty() { continue }
    if not next.is_run() { return false }
    if whole.is_empty() {
      whole = Entry.run(next.start(), next.span(), next.first_frame(), is_solid: true)
    } else if solid.can_join(whole, next) {
      whole = whole.with_span(whole.span() + next.span())
    } else {
      return false
    }
  }

  true
}

// Whether there are just two leaves, which would each have a guard in a node of two slots. Four
// slots would be half full, but would shorten no walk, and most nodes of a sparse table are like
// this.
fn is_plain_pair(children: [Entry], top: Int) -> Bool {
  children.size == 2 and children.all(child => not child.is_node() and child.top() < top - 1)
}

// This is only a hint, since one half of an unguarded child may be empty. `build` decides.
// Widening just to cut solid runs in two would shorten no walk.
fn may_widen(tree: Entry, counts: Header) -> Bool {
  tree.shift() > offset_bits
    and tree.width() < max_width
    and counts.solid_slots < solid.enough_slots
    and (counts.solid_slots == 0 or counts.unguarded > 0)
    and node.is_half_full(counts.occupied + counts.unguarded + counts.solid_slots, tree.width() + 1)
}

// How much of a tree a rebuild may take apart.
pub type Scope {
  // The node that's being rebuilt, which is taken apart even if it's cooling.
  root: Entry = empty_entry,
  // That node's credit. Without one, it has waited for all that's beneath it.
  pub readonly credit: Int = 0,
  // Whether a large range's nodes stay whole unless they're in the way. They're slow to rebuild,
  // and would come back much as they are.
  spares_ranges: Bool = false,
}

const everything = Scope {}

pub fn scope_of(arena: Arena, root: Entry) -> Scope {
  Scope {
    root,
    // A node that's rebuilt early hasn't waited for what's beneath it, so it needs a credit too.
    credit: max(node.credit(arena, root), Int(node.cooldown(arena, root) > 0)),
    // One that's a fair share of the table can afford it all, which lets a repack drop the pool.
    spares_ranges: 8 * root.slot_count() < arena.nodes.cells_in_use(),
  }
}

// A credit may cut short a cooldown of its own size, plus the slots that the rebuild visits anyway.
fn Scope.has(self, arena: Arena, tree: Entry) -> Bool {
  claim if self == everything { result }

  if tree == @root { return true }
  if @spares_ranges and tree.top() < @root.shift() and is_of_a_range(arena, tree) { return false }
  @credit == 0 or node.cooldown(arena, tree) <= @credit + @root.slot_count()
}

// Once one of a range's nodes is taken apart, so are those beneath it, so that its runs can join.
fn Scope.beneath(self, arena: Arena, tree: Entry) -> Scope {
  claim if self == everything { result == everything }

  Scope { ..self, spares_ranges: @spares_ranges and not is_of_a_range(arena, tree) }
}

// A node that's still waiting for solid runs counts too. If it were built again without them, it
// would lose its cooldown, and could soon take them apart once more.
fn is_of_a_range(arena: Arena, tree: Entry) -> Bool {
  if not tree.has_header() { return false }  // It's too small to be worth sparing.
  counts = node.header(arena, tree)
  counts.solid_slots > 0 or (counts.waits_for_runs and counts.cooldown > 0)
}

// Rebuilds a subtree if it's due.
pub fn resize(
  edit arena: Arena,
  tree: Entry,
  model: ProofOnly<Model>,
  area: ProofOnly<Area>,
) -> Entry {
  proved require holds(arena, tree, model, area), area.is_aligned()
  claim holds(arena, result, model, area) and arena.keeps_outside(old arena, area)
  claim result.is_empty() == tree.is_empty()

  if not is_due(arena, tree) { return tree }
  scope = scope_of(arena, tree)
  var pieces = List<Entry>()
  dismantle(edit arena, tree, scope, edit pieces, model, area, proof_only(area.first))
  solid.join(edit pieces, proof_only(arena), model, area)
  build(edit arena, pieces, model, area, scope.credit)
}

// Rebuilds a whole tree in a new pool of nodes, which leaves none free. The old pool is dropped
// first. Lists are slow to move, so they only get a new pool if a third of theirs is free, or if it
// has more than the 48 bytes a page that the nodes leave for it.
//
// If the scope leaves some node whole, the nodes' pool has to stay. The lists then only move if
// that frees enough to pay for going through every node.
pub fn repack(
  edit arena: Arena,
  root: Entry,
  page_count: Size,
  model: ProofOnly<Model>,
  scope: Scope = everything,
) -> Entry {
  proved require holds(arena, root, model, everywhere()),
    page_count == mapped(model, 0, models.page_limit)
  claim holds(arena, result, model, everywhere())
  claim if scope == everything {
    arena.nodes.bytes() <= 80 * page_count and arena.lists.bytes() <= 48 * page_count
  }

  var pieces = List<Entry>()
  if scope.credit == 0 and not scope.spares_ranges {
    pieces.reserve_exact(arena.nodes.cells_in_use())
  }

  dismantle(edit arena, root, scope, edit pieces, model, proof_only(everywhere()), proof_only(0))
  solid.join(edit pieces, proof_only(arena), model, proof_only(everywhere()))
  has_nodes = pieces.any(piece => piece.is_node())
  if not has_nodes {
    arena.nodes = Pool.new()
    arena.nodes = Pool.with_room(4 * pieces.size)
  }

  tree = if pieces.is_empty() {
    empty_entry
  } else {
    build(edit arena, pieces, model, proof_only(everywhere()), scope.credit)
  }

  if has_nodes and arena.lists.free_bytes() < arena.nodes.bytes() { return tree }
  if not arena.lists.is_wasteful() and arena.lists.bytes() <= 48 * page_count { return tree }

  room = 4 * arena.lists.cells_in_use()
  old_lists = replace(edit arena.lists, Pool.with_room(room))
  move_lists(edit arena, old_lists, tree, model, proof_only(everywhere()))
}

// allow(deep-input): each level uses up at least one of a page number's 52 bits.
fn move_lists(
  edit arena: Arena,
  from: Pool<1>,
  tree: Entry,
  model: ProofOnly<Model>,
  area: ProofOnly<Area>,
) -> Entry {
  proved require holds(Arena { ..arena, lists: from }, tree, model, area)
  claim holds(arena, result, model, area) and arena.keeps_outside(old arena, area)
  claim result.is_empty() == tree.is_empty() and arena.nodes.bytes() == old arena.nodes.bytes()
  claim arena.lists.bytes() <= old arena.lists.bytes() + 32 * mapped(model, area.first, area.end)
  claim terminates
  decreases max(tree.area().size(), 0)

  proof {
    if not tree.is_empty() { models.mapped_in_part(tree.area(), model, area) }
  }

  if not tree.is_node() {
    proof {
      if tree.is_list() { leaf.counts_its_pages(from, tree, model) }
    }

    return if tree.is_list() { frames.move_in(edit arena, from, tree) } else { tree }
  }

  spec source = Arena { ..arena, lists: from }
  for slot in 0..tree.slot_count() {
    invariant is_live(arena.nodes, tree) and has_children(arena, tree, model, slot)
    invariant subtree.edits_slots(old arena, arena, tree, 0, slot)
    invariant occupancy(arena.nodes, tree) == occupancy(source.nodes, tree)
    invariant arena.nodes.bytes() == old arena.nodes.bytes()
    invariant arena.lists.bytes()
      <= old arena.lists.bytes() + 32 * mapped(model, tree.first(), tree.slot_first(slot))

    spec before = arena
    spec within = tree.slot_area(slot)
    child = node.child(arena, tree, slot)
    proof {
      subtree.goes_down(source, tree, model, slot)
      subtree.still_holds(source, Arena { ..arena, lists: from }, child, model, model, within)
      models.mapped_splits(model, tree.first(), within.first, within.end)
    }

    moved = move_lists(edit arena, from, child, model, proof_only(within))
    spec edited = arena
    proof subtree.spares_its_parent(before, edited, tree, slot)
    node.set_child(edit arena, tree, slot, moved)
    proof subtree.becomes_a_child(before, edited, arena, tree, slot, moved, model, model, slot)
  }

  proof subtree.is_its_children(arena, tree, model)
  tree
}

// Narrows a list that's down to a quarter, by building its pages into whatever suits them now.
pub fn resize_list(
  edit arena: Arena,
  list: Entry,
  model: ProofOnly<Model>,
  area: ProofOnly<Area>,
) -> Entry {
  proved require list.is_list(),
    leaf.maps(arena.lists, list, model),
    ring.filled(frames.ring_of(arena.lists, list)) > 0
  proved require models.is_all_of(list.area(), model, area), area.is_aligned()
  claim holds(arena, result, model, area) and arena.keeps_outside(old arena, area)

  if not node.is_sparse(frames.count(arena, list), list.width()) { return list }
  tight = leaf.tightened(edit arena, list, model)
  if tight.span() == 1 {
    proof leaf.answers_as_the_model(arena.lists, tight, model, tight.first())
    frame = frames.get(arena, tight, tight.start()) else panic("a tight list starts with a page")
    frames.release(edit arena, tight)
    return Entry.page(tight.start(), frame)
  }

  proof leaf.one_makes_a_row(tight, model)
  if leaf.merge(edit arena, [tight], model) is some(narrower) { return narrower }
  var pages = List<Entry>()
  leaf.split(edit arena, tight, edit pages, model, proof_only(area.first))
  build(edit arena, pages, model, area)
}

// Releases a tree's nodes, and lists its pieces in order of address. Those are its leaves, and any
// node that's outside the scope.
// allow(deep-input): each level uses up at least one of a page number's 52 bits.
pub fn dismantle(
  edit arena: Arena,
  tree: Entry,
  scope: Scope,
  edit pieces: List<Entry>,
  model: ProofOnly<Model>,
  area: ProofOnly<Area>,
  from: ProofOnly<Int>,
) {
  proved require holds(arena, tree, model, area), area.size() >= 0
  proved require covers(pieces, model, Area { first: from, end: area.first }),
    are_trees(arena, pieces, model)
  claim covers(pieces, model, Area { first: from, end: area.end })
    and are_trees(arena, pieces, model)
  claim identical(arena.lists, old arena.lists) and arena.nodes.keeps_outside(old arena.nodes, area)
  claim (old pieces).is_prefix_of(pieces) and every at in (old pieces).size..pieces.size {
    area.contains(pieces[at].area()) and (scope != everything or not pieces[at].is_node())
  }

  claim terminates
  decreases max(tree.area().size(), 0)

  if tree.is_node() and scope.has(arena, tree) {
    inner = scope.beneath(arena, tree)
    proof leaf.are_within(pieces, model, Area { first: from, end: area.first })
    for slot in 0..tree.slot_count() {
      invariant (old pieces).is_prefix_of(pieces) and every at in (old pieces).size..pieces.size {
        area.contains(pieces[at].area()) and (scope != everything or not pieces[at].is_node())
      }

      invariant every piece in pieces { not piece.area().contains(tree.area()) }
      invariant covers(pieces, model, Area { first: from, end: tree.slot_first(slot) })
      invariant are_trees(arena, pieces, model) and identical(arena.lists, old arena.lists)
      invariant arena.nodes.keeps_outside(old arena.nodes, Area {
        first: tree.first(),
        end: tree.slot_first(slot),
      })

      invariant arena.nodes.held(tree.block()) == (old arena).nodes.held(tree.block())

      child = node.child(arena, tree, slot)
      proof subtree.goes_down(old arena, tree, model, slot)
      proof subtree.still_holds(old arena, arena, child, model, model, tree.slot_area(slot))
      dismantle(
        edit arena,
        child,
        inner,
        edit pieces,
        model,
        proof_only(tree.slot_area(slot)),
        from,
      )
    }

    spec emptied = arena
    node.release(edit arena, tree)
    proof subtree.stay_trees(emptied, arena, pieces, model)
  } else if not tree.is_empty() {
    proof leaf.covers_one_more(pieces, tree, model, from)
    pieces.push(tree)
  }
}

// Builds a tree of pieces that are in order, with every node as wide as it may be, unless it only
// has to tell two leaves apart, or solid runs fill enough of its slots. The credit is that of the
// node that it replaces.
// allow(deep-input): each call uses up one of a page number's 52 bits, or splits a leaf.
pub fn build(
  edit arena: Arena,
  pieces: [Entry],
  model: ProofOnly<Model>,
  area: ProofOnly<Area>,
  credit: Int = 0,
) -> Entry {
  require not pieces.is_empty()
  proved require covers(pieces, model, area), are_trees(arena, pieces, model), area.is_aligned()
  claim holds(arena, result, model, area)
    and not result.is_empty()
    and arena.keeps_outside(old arena, area)

  // Each node that's built is the result of one of these calls. A lone piece comes back as it is.
  claim if result.is_node() and not pieces.has(result) {
    2 * occupancy(arena.nodes, result) >= result.slot_count()
  }

  // A node with c children takes at most 2c + 1 cells, which is at most 5(c - 1). The c - 1 of all
  // the nodes add up to one less than the number of leaves, so they take under 5 cells a page.
  claim arena.nodes.bytes()
    <= old arena.nodes.bytes() + 80 * (mapped(model, area.first, area.end) - 1)

  // Each call uses up some of the area, or else splits the longest leaf.
  claim terminates
  spec size = max(area.size(), 0)
  decreases (size, 1 + highest_top(pieces))

  proof {
    leaf.is_in_order(pieces, model, 0, pieces.size - 1)
    subtree.has_a_page(arena, pieces[0], model)
    models.mapped_is_zero_if_vacant(model, area.first, area.end)
  }

  if pieces.size == 1 { return pieces[0] }
  lowest_shift = highest_node_top(pieces)
  has_nodes = lowest_shift > 0
  if not has_nodes and leaf.merge(edit arena, pieces, model) is some(merged) { return merged }

  top = highest_difference(pieces[0].start(), pieces[pieces.size - 1].last_page()) + 1
  proof has_a_top(pieces, model, area, top)
  half_full = if is_plain_pair(pieces, top) { 1 } else { widest_half_full(pieces, top, model) }
  has_solid_runs = pieces.any(piece => piece.is_solid())
  widest = if has_solid_runs { widest_for_solid_runs(pieces, top, half_full) } else { half_full }
  width = min(widest, top - lowest_shift)
  shift = top - width
  if pieces.any(piece => piece.top() > shift) {
    smaller = split_above(edit arena, pieces, shift, model, area)
    return build(edit arena, smaller, model, area, credit)
  }

  proof models.around_nests(pieces[0].first(), shift - 12, top - 13)
  proof models.mapped_in_part(around(pieces[0].first(), top - 12), model, area)

  // If a cooling node stopped this one from widening, it tries again at growing intervals, until
  // its credit covers that cooldown.
  delay = if width < widest { 1 + credit / 8 } else { 0 }
  count = if has_solid_runs { solid.work_of(pieces) } else { pieces.size }
  cooldown = count / pieces_per_change + delay
  own_credit = if has_nodes { credit_to_keep(arena, pieces, credit) } else { 0 }
  tree =
    node.create(edit arena, pieces[0].start(), shift, width, cooldown, own_credit, has_solid_runs)
  proof subtree.stay_trees(old arena, arena, pieces, model)
  build_children(edit arena, tree, pieces, credit, model)
  proof subtree.is_its_children(arena, tree, model)
  tree
}

// A node above whole ones hasn't waited for them, so it needs a credit. That starts again unless
// it's still being saved for one of them, or a spared range would let it grow for ever.
fn credit_to_keep(arena: Arena, pieces: [Entry], credit: Int) -> Int {
  if pieces.any(piece => node.cooldown(arena, piece) > credit) { max(credit, 1) } else { 1 }
}

// Returns the lowest bit that an index can use without dividing a node that's among these pieces,
// or 0 if they're all leaves.
fn highest_node_top(pieces: [Entry]) -> Int {
  claim every piece in pieces { not piece.is_node() or piece.top() <= result }
  claim result == 0 or any piece in pieces { piece.is_node() and piece.top() == result }

  var highest = 0
  for piece in pieces {
    if piece.is_node() { highest = max(highest, piece.top()) }
  }

  highest
}

// Fills a new node, each of whose slots gets a tree of the pieces that belong there.
fn build_children(
  edit arena: Arena,
  tree: Entry,
  pieces: [Entry],
  credit: Int,
  model: ProofOnly<Model>,
) {
  proved require is_live(arena.nodes, tree), is_empty_from(arena.nodes, tree, 0), pieces.size > 0
  proved require covers(pieces, model, tree.area()), are_trees(arena, pieces, model)
  proved require every piece in pieces { piece.top() <= tree.shift() }
  proved require not around(hull(pieces).first, tree.shift() - 12).has(hull(pieces).end - 1)
  claim has_children(arena, tree, model, tree.slot_count())
    and subtree.edits_slots(old arena, arena, tree, 0, tree.slot_count())
  claim 2 <= occupancy(arena.nodes, tree) == 1 + cuts(pieces, pieces.size, tree.shift())
  claim arena.nodes.bytes()
    <= old arena.nodes.bytes()
      + 80 * (mapped(model, tree.first(), tree.end()) - occupancy(arena.nodes, tree))
  decreases (max(tree.area().size(), 0), 0)

  proof subtree.has_no_children(arena.nodes, tree)
  shift = tree.shift()
  var start = 0
  spec var done = 0
  for end in 1..pieces.size + 1 {
    invariant 0 <= start < end
      and 0 <= done <= tree.slot_count()
      and (start == pieces.size) == (end > pieces.size)
    invariant has_children(arena, tree, model, done)
      and subtree.edits_slots(old arena, arena, tree, 0, done)
    invariant covers(pieces[start..], model, Area { first: tree.slot_first(done), end: tree.end() })
    invariant start == pieces.size
      or pieces[end - 1].start() >> shift == pieces[start].start() >> shift
    invariant occupancy(arena.nodes, tree)
      == Int(start == pieces.size) + cuts(pieces, min(end, pieces.size), shift)
    invariant occupancy(arena.nodes, tree) >= Int(start > 0) + Int(start == pieces.size)
    invariant arena.nodes.bytes()
      <= old arena.nodes.bytes()
        + 80 * (mapped(model, tree.first(), tree.slot_first(done)) - occupancy(arena.nodes, tree))

    proof {
      if end < pieces.size { counts_a_cut(pieces, model, end, shift) }
    }

    if end == pieces.size or pieces[end].start() >> shift != pieces[start].start() >> shift {
      spec slot = node.slot_of(tree, pieces[start].start())
      spec before = arena
      proof {
        fill_a_slot(pieces, model, tree, start, end, done)
        prove start > 0 or end < pieces.size
        subtree.skips_vacant_slots(arena, tree, model, done, slot)
        leaf.are_within(pieces[start..end], model, tree.slot_area(slot))
        subtree.stay_trees(old arena, arena, pieces[start..end], model)
      }

      below = build(edit arena, pieces[start..end], model, proof_only(tree.slot_area(slot)), credit)
      spec edited = arena
      proof subtree.spares_its_parent(before, edited, tree, slot)
      proof subtree.starts_in_its_slot(arena, tree, slot, below, model)
      node.adopt(edit arena, tree, below)
      proof subtree.becomes_a_child(before, edited, arena, tree, slot, below, model, model, slot)
      start = end
      spec done = slot + 1
    }
  }

  proof subtree.skips_vacant_slots(arena, tree, model, done, tree.slot_count())
}

// Splits each leaf that wouldn't fit in one slot. Its pages can merge again beneath their slots.
// A solid run is only cut where the slots meet.
fn split_above(
  edit arena: Arena,
  pieces: [Entry],
  shift: Int,
  model: ProofOnly<Model>,
  area: ProofOnly<Area>,
) -> List<Entry> {
  proved require covers(pieces, model, area), are_trees(arena, pieces, model)
  proved require pieces.size > 0, area.is_aligned(), 12 <= shift < 64
  proved require every piece in pieces { not piece.is_node() or piece.top() <= shift }
  claim covers(result, model, area) and are_trees(arena, result, model)
  claim every piece in result { piece.top() <= max(shift, 12) }
  claim every piece in result { not piece.is_node() or pieces.has(piece) }
  claim arena.lists.keeps_outside(old arena.lists, area)

  var smaller = List<Entry>()
  for at, whole in pieces {
    invariant covers(smaller, model, Area { first: area.first, end: leaf.reached(pieces, at) })
    invariant are_trees(arena, smaller, model)
    invariant every piece in smaller { piece.top() <= max(shift, 12) }
    invariant every piece in smaller { not piece.is_node() or pieces.has(piece) }
    invariant arena.lists.keeps_outside(old arena.lists, Area {
      first: area.first,
      end: leaf.reached(pieces, at),
    })

    spec before = arena
    spec earlier = smaller
    proof leaf.has_a_gap_before(pieces, model, at)
    proof subtree.still_holds(old arena, arena, whole, model, model, whole.area())
    if whole.is_solid() {
      solid.cut(whole, shift, edit smaller, model, proof_only(area.first))
    } else if whole.top() > shift {
      leaf.split(edit arena, whole, edit smaller, model, proof_only(area.first))
      prove every later in earlier.size..smaller.size { smaller[later].top() == 12 }
      proof leaf.are_within(earlier, model, Area { first: area.first, end: whole.first() })
      proof subtree.stay_trees(before, arena, earlier, model)
    } else {
      proof leaf.covers_one_more(smaller, whole, model, area.first)
      smaller.push(whole)
    }
  }

  smaller
}

// Returns the most index bits, from `top` down, that leave a node of these pieces at least half
// full. A piece counts for two slots at most, so the answer is exact only if each one fits in a
// slot.
fn widest_half_full(pieces: [Entry], top: Int, model: ProofOnly<Model>) -> Width {
  proved require leaf.is_row(pieces, model), offset_bits < top <= 64
  claim 1 <= result <= top - offset_bits
  claim every shift in top - result..top {
    2 * (1 + cuts(pieces, pieces.size, shift)) >= 1 << (top - shift)
  }

  // Two neighbors are in different slots once the index takes in the highest bit where they differ.
  // So are the two ends of a piece.
  var partings = [0; 64]
  for at, current in pieces {
    invariant every bit in 0..64 {
      0 <= partings[bit] == cuts(pieces, at, bit) - cuts(pieces, at, bit + 1)
    }

    proof counts_the_partings(pieces, model, at)
    if at > 0 {
      partings[highest_difference(pieces[at - 1].last_page(), current.start())] += 1
    }

    partings[current.top() - 1] += 1
  }

  // Another bit never makes a node fuller, so the search can stop at the first that's too many.
  var width = 0, occupied = 1
  while width < min(top - offset_bits, max_width) {
    invariant 1 <= occupied <= 1 + cuts(pieces, pieces.size, top - width)

    occupied += partings[top - width - 1]
    if not node.is_half_full(occupied, width + 1) { break }
    width += 1
  }

  width
}

// Returns the fewest index bits at which solid runs fill enough slots, or fill some and
// leave nothing to tell apart. Otherwise it returns the limit.
fn widest_for_solid_runs(pieces: [Entry], top: Int, limit: Width) -> Width {
  claim min(limit, 1) <= result <= limit

  for width in 1..limit {
    filled = solid.slots_filled(pieces, top - width)
    if filled >= solid.enough_slots { return width }
    if filled > 0 and solid.are_all_apart(pieces, top - width) { return width }
  }

  limit
}
