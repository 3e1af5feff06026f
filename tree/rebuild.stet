// Resizes nodes, by taking a subtree apart and building it again from its leaves. That lets a node
// change by many bits in one pass, and counts exactly how full the new one will be.
import ./arena { Arena }
import ./entry { Entry, Width, empty_entry, highest_difference, max_width, offset_bits }
import ./frames
import ./leaf { are_sound, covers, hull }
import ./model as models { Area, Model, around, everywhere, mapped }
import ./node { Header, child_of, is_live, occupancy }
import ./pool { Pool }
import ./ring
import ./subtree { has_children, holds, is_empty_from }

part proofs/rebuild

// A rebuild takes time for every leaf beneath the node, and a few well-placed pages can make a
// small node over a huge subtree look too full and too empty by turns. So a node that's built over
// n leaves isn't rebuilt until there have been n / 8 changes, and each one pays for a fixed share
// of the work.
const leaves_per_change = 8

// Whether a node should widen or narrow, and has cooled down enough to do so.
pub fn is_due(arena: Arena, tree: Entry) -> Bool {
  if not tree.is_node() { return false }
  if tree.width() == 1
      and is_plain_pair([node.child(arena, tree, 0), node.child(arena, tree, 1)], tree.top()) {
    return false
  }

  counts = node.header(arena, tree)
  counts.cooldown == 0
    and (node.is_sparse(counts.occupied, tree.width()) or may_widen(tree, counts))
}

// Whether there are just two leaves, which would each have a guard in a node of two slots. Four
// slots would be half full, but would shorten no walk, and most nodes of a sparse table are like
// this.
fn is_plain_pair(children: [Entry], top: Int) -> Bool {
  children.size == 2 and children.all(child => not child.is_node() and child.top() < top - 1)
}

// This is only a hint, since one half of an unguarded child may be empty. `build` decides.
fn may_widen(tree: Entry, counts: Header) -> Bool {
  tree.shift() > offset_bits
    and tree.width() < max_width
    and node.is_half_full(counts.occupied + counts.unguarded, tree.width() + 1)
}

// Rebuilds a subtree if it's due.
pub fn resize(
  edit arena: Arena,
  tree: Entry,
  model: ProofOnly<Model>,
  area: ProofOnly<Area>,
) -> Entry {
  proved require holds(arena, tree, model, area), area.is_aligned()
  claim holds(arena, result, model, area) and arena.keeps_outside(old arena, area)
  claim result.is_empty() == tree.is_empty()

  if not is_due(arena, tree) { return tree }
  var leaves = List<Entry>()
  dismantle(edit arena, tree, edit leaves, model, area, proof_only(area.first))
  build(edit arena, leaves, model, area)
}

// Rebuilds a whole tree in a new pool of nodes, which leaves none free. The old pool is dropped
// first. Lists are slow to move, so they only get a new pool if a third of theirs is free, or if it
// has more than the 48 bytes a page that the nodes leave for it.
pub fn repack(edit arena: Arena, root: Entry, page_count: Size, model: ProofOnly<Model>) -> Entry {
  proved require holds(arena, root, model, everywhere()),
    page_count == mapped(model, 0, models.page_limit)
  claim holds(arena, result, model, everywhere())
  claim arena.nodes.bytes() <= 80 * page_count and arena.lists.bytes() <= 48 * page_count

  var leaves = List<Entry>()
  leaves.reserve_exact(arena.nodes.cells_in_use())
  dismantle(edit arena, root, edit leaves, model, proof_only(everywhere()), proof_only(0))
  arena.nodes = Pool.new()
  arena.nodes = Pool.with_room(4 * leaves.size)
  tree = if leaves.is_empty() {
    empty_entry
  } else {
    build(edit arena, leaves, model, proof_only(everywhere()))
  }

  if not arena.lists.is_wasteful() and arena.lists.bytes() <= 48 * page_count { return tree }

  room = 4 * arena.lists.cells_in_use()
  old_lists = replace(edit arena.lists, Pool.with_room(room))
  move_lists(edit arena, old_lists, tree, model, proof_only(everywhere()))
}

// allow(deep-input): each level uses up at least one of a page number's 52 bits.
fn move_lists(
  edit arena: Arena,
  from: Pool<1>,
  tree: Entry,
  model: ProofOnly<Model>,
  area: ProofOnly<Area>,
) -> Entry {
  proved require holds(Arena { ..arena, lists: from }, tree, model, area)
  claim holds(arena, result, model, area) and arena.keeps_outside(old arena, area)
  claim result.is_empty() == tree.is_empty() and arena.nodes.bytes() == old arena.nodes.bytes()
  claim arena.lists.bytes() <= old arena.lists.bytes() + 32 * mapped(model, area.first, area.end)
  claim terminates
  decreases max(tree.area().size(), 0)

  proof {
    if not tree.is_empty() { models.mapped_in_part(tree.area(), model, area) }
  }

  if not tree.is_node() {
    proof {
      if tree.is_list() { leaf.counts_its_pages(from, tree, model) }
    }

    return if tree.is_list() { frames.move_in(edit arena, from, tree) } else { tree }
  }

  spec source = Arena { ..arena, lists: from }
  for slot in 0..tree.slot_count() {
    invariant is_live(arena.nodes, tree) and has_children(arena, tree, model, slot)
    invariant subtree.edits_slots(old arena, arena, tree, 0, slot)
    invariant occupancy(arena.nodes, tree) == occupancy(source.nodes, tree)
    invariant arena.nodes.bytes() == old arena.nodes.bytes()
    invariant arena.lists.bytes()
      <= old arena.lists.bytes() + 32 * mapped(model, tree.first(), tree.slot_first(slot))

    spec before = arena
    spec within = tree.slot_area(slot)
    child = node.child(arena, tree, slot)
    proof {
      subtree.goes_down(source, tree, model, slot)
      subtree.still_holds(source, Arena { ..arena, lists: from }, child, model, model, within)
      models.mapped_splits(model, tree.first(), within.first, within.end)
    }

    moved = move_lists(edit arena, from, child, model, proof_only(within))
    spec edited = arena
    proof subtree.spares_its_parent(before, edited, tree, slot)
    node.set_child(edit arena, tree, slot, moved)
    proof subtree.becomes_a_child(before, edited, arena, tree, slot, moved, model, model, slot)
  }

  proof subtree.is_its_children(arena, tree, model)
  tree
}

// Narrows a list that's down to a quarter, by building its pages into whatever suits them now.
pub fn resize_list(
  edit arena: Arena,
  list: Entry,
  model: ProofOnly<Model>,
  area: ProofOnly<Area>,
) -> Entry {
  proved require list.is_list(),
    leaf.maps(arena.lists, list, model),
    ring.filled(frames.ring_of(arena.lists, list)) > 0
  proved require models.is_all_of(list.area(), model, area), area.is_aligned()
  claim holds(arena, result, model, area) and arena.keeps_outside(old arena, area)

  if not node.is_sparse(frames.count(arena, list), list.width()) { return list }
  tight = leaf.tightened(edit arena, list, model)
  if tight.span() == 1 {
    proof leaf.answers_as_the_model(arena.lists, tight, model, tight.first())
    frame = frames.get(arena, tight, tight.start()) else panic("a tight list starts with a page")
    frames.release(edit arena, tight)
    return Entry.page(tight.start(), frame)
  }

  proof leaf.one_makes_a_row(tight, model)
  if leaf.merge(edit arena, [tight], model) is some(narrower) { return narrower }
  var pages = List<Entry>()
  leaf.split(edit arena, tight, edit pages, model, proof_only(area.first))
  build(edit arena, pages, model, area)
}

// Releases a tree's nodes, and lists its leaves in order of address.
// allow(deep-input): each level uses up at least one of a page number's 52 bits.
fn dismantle(
  edit arena: Arena,
  tree: Entry,
  edit leaves: List<Entry>,
  model: ProofOnly<Model>,
  area: ProofOnly<Area>,
  from: ProofOnly<Int>,
) {
  proved require holds(arena, tree, model, area), area.size() >= 0
  proved require covers(leaves, model, Area { first: from, end: area.first }),
    are_sound(arena.lists, leaves, model)
  claim covers(leaves, model, Area { first: from, end: area.end })
    and are_sound(arena.lists, leaves, model)
  claim identical(arena.lists, old arena.lists) and arena.nodes.keeps_outside(old arena.nodes, area)
  claim terminates
  decreases max(tree.area().size(), 0)

  if tree.is_node() {
    for slot in 0..tree.slot_count() {
      invariant covers(leaves, model, Area { first: from, end: tree.slot_first(slot) })
      invariant are_sound(arena.lists, leaves, model) and identical(arena.lists, old arena.lists)
      invariant arena.nodes.keeps_outside(old arena.nodes, Area {
        first: tree.first(),
        end: tree.slot_first(slot),
      })

      invariant arena.nodes.held(tree.block()) == (old arena).nodes.held(tree.block())

      child = node.child(arena, tree, slot)
      proof subtree.goes_down(old arena, tree, model, slot)
      proof subtree.still_holds(old arena, arena, child, model, model, tree.slot_area(slot))
      dismantle(edit arena, child, edit leaves, model, proof_only(tree.slot_area(slot)), from)
    }

    node.release(edit arena, tree)
  } else if not tree.is_empty() {
    proof leaf.covers_one_more(leaves, tree, model, from)
    leaves.push(tree)
  }
}

// Builds a tree of leaves that are in order, with every node as wide as it may be, unless it only
// has to tell two leaves apart.
// allow(deep-input): each call uses up one of a page number's 52 bits, or splits a leaf.
pub fn build(
  edit arena: Arena,
  leaves: [Entry],
  model: ProofOnly<Model>,
  area: ProofOnly<Area>,
) -> Entry {
  require not leaves.is_empty()
  proved require covers(leaves, model, area),
    are_sound(arena.lists, leaves, model),
    area.is_aligned()
  claim holds(arena, result, model, area)
    and not result.is_empty()
    and arena.keeps_outside(old arena, area)

  // Each node that's built is the result of one of these calls.
  claim if result.is_node() { 2 * occupancy(arena.nodes, result) >= result.slot_count() }

  // A node with c children takes at most 2c + 1 cells, which is at most 5(c - 1). The c - 1 of all
  // the nodes add up to one less than the number of leaves, so they take under 5 cells a page.
  claim arena.nodes.bytes()
    <= old arena.nodes.bytes() + 80 * (mapped(model, area.first, area.end) - 1)

  // Each call uses up some of the area, or else splits the longest leaf.
  claim terminates
  spec size = max(area.size(), 0)
  decreases (size, 1 + highest_top(leaves))

  proof leaf.has_a_page(arena.lists, leaves, model, area)
  if leaves.size == 1 { return leaves[0] }
  if leaf.merge(edit arena, leaves, model) is some(merged) { return merged }

  top = highest_difference(leaves[0].start(), leaves[leaves.size - 1].last_page()) + 1
  proof has_a_top(leaves, model, area, top)
  width = if is_plain_pair(leaves, top) { 1 } else { widest_half_full(leaves, top, model) }
  shift = top - width
  if leaves.any(each_leaf => each_leaf.top() > shift) {
    pieces = split_above(edit arena, leaves, shift, model, area)
    return build(edit arena, pieces, model, area)
  }

  proof models.around_nests(leaves[0].first(), shift - 12, top - 13)
  proof models.mapped_in_part(around(leaves[0].first(), top - 12), model, area)
  tree = node.create(edit arena, leaves[0].start(), shift, width, leaves.size / leaves_per_change)
  build_children(edit arena, tree, leaves, model)
  proof subtree.is_its_children(arena, tree, model)
  tree
}

// Fills a new node, each of whose slots gets a tree of the leaves that belong there.
fn build_children(edit arena: Arena, tree: Entry, leaves: [Entry], model: ProofOnly<Model>) {
  proved require is_live(arena.nodes, tree), is_empty_from(arena.nodes, tree, 0), leaves.size > 0
  proved require covers(leaves, model, tree.area()), are_sound(arena.lists, leaves, model)
  proved require every each_leaf in leaves { each_leaf.top() <= tree.shift() }
  proved require not around(hull(leaves).first, tree.shift() - 12).has(hull(leaves).end - 1)
  claim has_children(arena, tree, model, tree.slot_count())
    and subtree.edits_slots(old arena, arena, tree, 0, tree.slot_count())
  claim 2 <= occupancy(arena.nodes, tree) == 1 + cuts(leaves, leaves.size, tree.shift())
  claim arena.nodes.bytes()
    <= old arena.nodes.bytes()
      + 80 * (mapped(model, tree.first(), tree.end()) - occupancy(arena.nodes, tree))
  decreases (max(tree.area().size(), 0), 0)

  proof subtree.has_no_children(arena.nodes, tree)
  shift = tree.shift()
  var start = 0
  spec var done = 0
  for end in 1..leaves.size + 1 {
    invariant 0 <= start < end
      and 0 <= done <= tree.slot_count()
      and (start == leaves.size) == (end > leaves.size)
    invariant has_children(arena, tree, model, done)
      and subtree.edits_slots(old arena, arena, tree, 0, done)
    invariant covers(leaves[start..], model, Area { first: tree.slot_first(done), end: tree.end() })
    invariant start == leaves.size
      or leaves[end - 1].start() >> shift == leaves[start].start() >> shift
    invariant occupancy(arena.nodes, tree)
      == Int(start == leaves.size) + cuts(leaves, min(end, leaves.size), shift)
    invariant occupancy(arena.nodes, tree) >= Int(start > 0) + Int(start == leaves.size)
    invariant arena.nodes.bytes()
      <= old arena.nodes.bytes()
        + 80 * (mapped(model, tree.first(), tree.slot_first(done)) - occupancy(arena.nodes, tree))

    proof {
      if end < leaves.size { counts_a_cut(leaves, model, end, shift) }
    }

    if end == leaves.size or leaves[end].start() >> shift != leaves[start].start() >> shift {
      spec slot = node.slot_of(tree, leaves[start].start())
      spec before = arena
      proof {
        fill_a_slot(leaves, model, tree, start, end, done)
        prove start > 0 or end < leaves.size
        subtree.skips_vacant_slots(arena, tree, model, done, slot)
        leaf.stay_sound(
          old arena.lists,
          arena.lists,
          leaves[start..end],
          model,
          tree.slot_area(slot),
        )
      }

      below = build(edit arena, leaves[start..end], model, proof_only(tree.slot_area(slot)))
      spec edited = arena
      proof subtree.spares_its_parent(before, edited, tree, slot)
      proof subtree.starts_in_its_slot(arena, tree, slot, below, model)
      node.adopt(edit arena, tree, below)
      proof subtree.becomes_a_child(before, edited, arena, tree, slot, below, model, model, slot)
      start = end
      spec done = slot + 1
    }
  }

  proof subtree.skips_vacant_slots(arena, tree, model, done, tree.slot_count())
  proof models.mapped_splits(model, tree.first(), tree.slot_first(done), tree.end())
}

// Splits each leaf that wouldn't fit in one slot. Its pages can merge again beneath their slots.
fn split_above(
  edit arena: Arena,
  leaves: [Entry],
  shift: Int,
  model: ProofOnly<Model>,
  area: ProofOnly<Area>,
) -> List<Entry> {
  proved require covers(leaves, model, area), are_sound(arena.lists, leaves, model)
  proved require leaves.size > 0, area.is_aligned()
  claim covers(result, model, area) and are_sound(arena.lists, result, model)
  claim every piece in result { piece.top() <= max(shift, 12) }
  claim arena.lists.keeps_outside(old arena.lists, area)

  var pieces = List<Entry>()
  for at, whole in leaves {
    invariant covers(pieces, model, Area { first: area.first, end: leaf.reached(leaves, at) })
    invariant are_sound(arena.lists, pieces, model)
    invariant every piece in pieces { piece.top() <= max(shift, 12) }
    invariant arena.lists.keeps_outside(old arena.lists, Area {
      first: area.first,
      end: leaf.reached(leaves, at),
    })

    spec lists = arena.lists
    spec earlier = pieces
    proof leaf.has_a_gap_before(leaves, model, at)
    prove leaf.is_sound(arena.lists, whole, model)
    if whole.top() > shift {
      leaf.split(edit arena, whole, edit pieces, model, proof_only(area.first))
      proof leaf.stay_sound(lists, arena.lists, earlier, model, Area {
        first: area.first,
        end: whole.first(),
      })
    } else {
      proof leaf.covers_one_more(pieces, whole, model, area.first)
      pieces.push(whole)
    }
  }

  pieces
}

// Returns the most index bits, from `top` down, that leave a node of these leaves at least half
// full. A leaf counts for two slots at most, so the answer is exact only if each one fits in a
// slot.
fn widest_half_full(leaves: [Entry], top: Int, model: ProofOnly<Model>) -> Width {
  proved require leaf.is_row(leaves, model), offset_bits < top <= 64
  claim 1 <= result <= top - offset_bits
  claim 2 * (1 + cuts(leaves, leaves.size, top - result)) >= 1 << result

  // Two neighbors are in different slots once the index takes in the highest bit where they differ.
  // So are the two ends of a leaf.
  var partings = [0; 64]
  for at, current in leaves {
    invariant every bit in 0..64 {
      0 <= partings[bit] == cuts(leaves, at, bit) - cuts(leaves, at, bit + 1)
    }

    proof counts_the_partings(leaves, model, at)
    if at > 0 {
      partings[highest_difference(leaves[at - 1].last_page(), current.start())] += 1
    }

    partings[current.top() - 1] += 1
  }

  // Another bit never makes a node fuller, so the search can stop at the first that's too many.
  var width = 0, occupied = 1
  while width < min(top - offset_bits, max_width) {
    invariant 1 <= occupied <= 1 + cuts(leaves, leaves.size, top - width)

    occupied += partings[top - width - 1]
    if not node.is_half_full(occupied, width + 1) { break }
    width += 1
  }

  width
}
