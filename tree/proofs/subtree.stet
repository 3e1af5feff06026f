// How a node's being right follows from its children's, and what an edit elsewhere can't disturb.
part of subtree

pub proof fn is_its_children(arena: Arena, parent: Entry, model: Model) {
  require is_live(arena.nodes, parent)
  claim is_tree(arena.nodes, arena.lists, parent, model)
    == (occupancy(arena.nodes, parent) >= 2
      and has_children(arena, parent, model, parent.slot_count()))
}

pub proof fn has_the_child(arena: Arena, parent: Entry, model: Model, count: Int, slot: Int) {
  require has_children(arena, parent, model, count), 0 <= slot < count
  claim holds(arena, child_of(arena.nodes, parent, slot), model, parent.slot_area(slot))
}

// All that a walk or an edit needs to know as it goes down a level.
pub proof fn goes_down(arena: Arena, parent: Entry, model: Model, slot: Int) {
  require parent.is_node(),
    is_tree(arena.nodes, arena.lists, parent, model),
    0 <= slot < parent.slot_count()
  claim holds(arena, child_of(arena.nodes, parent, slot), model, parent.slot_area(slot))
  claim parent.area().contains(parent.slot_area(slot)) and parent.slot_area(slot).is_aligned()
  claim parent.slot_area(slot).size() < parent.area().size()
  claim child_of(arena.nodes, parent, slot).area().size() < parent.area().size()

  entry.slot_is_around(parent, slot, parent.slot_first(slot))
}

// A subtree depends only on its own pages and its own blocks.
pub proof fn still_holds(
  before: Arena,
  after: Arena,
  tree: Entry,
  was: Model,
  now: Model,
  area: Area,
) {
  require holds(before, tree, was, area), agree(was, now, area), after.keeps_inside(before, area)
  claim holds(after, tree, now, area)
  decreases max(area.size(), 0)

  if tree.is_node() {
    entry.node_is_around(tree, 0)
    prove after.nodes.held(tree.block()) == before.nodes.held(tree.block())
    prove every slot in 0..tree.slot_count() {
      holds(after, child_of(after.nodes, tree, slot), now, tree.slot_area(slot))
    } by {
      goes_down(before, tree, was, slot)
      still_holds(before, after, child_of(before.nodes, tree, slot), was, now, tree.slot_area(slot))
    }

    unfold is_tree(after.nodes, after.lists, tree, now)
  } else if not tree.is_empty() {
    leaf.still_maps(before.lists, after.lists, tree, was, now)
  }
}

pub proof fn keeps_its_children(
  before: Arena,
  after: Arena,
  parent: Entry,
  model: Model,
  count: Int,
) {
  require has_children(before, parent, model, count)
  require every slot in 0..count {
    child_of(after.nodes, parent, slot) == child_of(before.nodes, parent, slot)
      and after.keeps_inside(before, parent.slot_area(slot))
  }

  claim has_children(after, parent, model, count)

  prove every slot in 0..count {
    holds(after, child_of(after.nodes, parent, slot), model, parent.slot_area(slot))
  } by {
    still_holds(
      before,
      after,
      child_of(before.nodes, parent, slot),
      model,
      model,
      parent.slot_area(slot),
    )
  }
}

proof fn spares_a_sibling(before: Arena, after: Arena, parent: Entry, slot: Int, other: Int) {
  require 0 <= slot < parent.slot_count(),
    edits_slots(before, after, parent, slot, slot + 1),
    0 <= other < parent.slot_count(),
    other != slot
  claim after.keeps_inside(before, parent.slot_area(other))
  claim child_of(after.nodes, parent, other) == child_of(before.nodes, parent, other)
}

// An edit to one slot leaves the others right.
pub proof fn sets_one_child(
  before: Arena,
  after: Arena,
  parent: Entry,
  was: Model,
  now: Model,
  slot: Int,
  count: Int,
) {
  require has_children(before, parent, was, count), slot <= count <= parent.slot_count()
  require 0 <= slot < parent.slot_count(),
    edits_slots(before, after, parent, slot, slot + 1),
    agree_outside(was, now, parent.slot_area(slot))
  require holds(after, child_of(after.nodes, parent, slot), now, parent.slot_area(slot))
  claim has_children(after, parent, now, max(count, slot + 1))

  prove every other in 0..count {
    other == slot
      or holds(after, child_of(after.nodes, parent, other), now, parent.slot_area(other))
  } by {
    if other != slot {
      spares_a_sibling(before, after, parent, slot, other)
      still_holds(
        before,
        after,
        child_of(before.nodes, parent, other),
        was,
        now,
        parent.slot_area(other),
      )
    }
  }
}

// An edit to a node's first few slots leaves later ones right, if their pages haven't changed.
pub proof fn keeps_untouched_slots(
  before: Arena,
  after: Arena,
  parent: Entry,
  was: Model,
  now: Model,
  count: Int,
  further: Int,
) {
  require parent.is_node(),
    is_tree(before.nodes, before.lists, parent, was),
    0 <= count <= further <= parent.slot_count()
  require edits_slots(before, after, parent, 0, count), has_children(after, parent, now, count)
  require agree(was, now, Area { first: parent.slot_first(count), end: parent.slot_first(further) })
  claim has_children(after, parent, now, further)

  prove every slot in count..further {
    holds(after, child_of(after.nodes, parent, slot), now, parent.slot_area(slot))
  } by {
    goes_down(before, parent, was, slot)
    still_holds(
      before,
      after,
      child_of(before.nodes, parent, slot),
      was,
      now,
      parent.slot_area(slot),
    )
  }
}

// Empty slots are right if none of their pages is mapped.
pub proof fn skips_vacant_slots(
  arena: Arena,
  parent: Entry,
  model: Model,
  count: Int,
  further: Int,
) {
  require has_children(arena, parent, model, count), 0 <= count <= further <= parent.slot_count()
  require is_empty_from(arena.nodes, parent, count)
  require is_vacant(model, parent.slot_first(count), parent.slot_first(further))
  claim has_children(arena, parent, model, further)
}

// Once an edit has left the right subtree for a slot, storing it there is all that it takes.
pub proof fn becomes_a_child(
  before: Arena,
  edited: Arena,
  after: Arena,
  parent: Entry,
  slot: Int,
  below: Entry,
  was: Model,
  now: Model,
  count: Int,
) {
  require is_live(before.nodes, parent), has_children(before, parent, was, count)
  require 0 <= slot <= count <= parent.slot_count(), slot < parent.slot_count()
  require edited.keeps_outside(before, parent.slot_area(slot)),
    agree_outside(was, now, parent.slot_area(slot))
  require holds(edited, below, now, parent.slot_area(slot))
  require is_live(after.nodes, parent),
    node.sets_child(edited.nodes, after.nodes, parent, slot, below),
    identical(after.lists, edited.lists)
  claim has_children(after, parent, now, max(count, slot + 1))
    and edits_slots(before, after, parent, slot, slot + 1)
  claim occupancy(after.nodes, parent)
    == occupancy(before.nodes, parent)
      + Int(child_of(before.nodes, parent, slot).is_empty())
      - Int(below.is_empty())

  spares_its_parent(before, edited, parent, slot)
  still_holds(edited, after, below, now, now, parent.slot_area(slot))
  sets_one_child(before, after, parent, was, now, slot, count)
}

// A node is still right after an edit beneath one slot, and another that stores the result there,
// unless that leaves it with one child.
pub proof fn keeps_the_rest(
  before: Arena,
  edited: Arena,
  after: Arena,
  parent: Entry,
  was: Model,
  now: Model,
  slot: Int,
) {
  require parent.is_node(),
    is_tree(before.nodes, before.lists, parent, was),
    0 <= slot < parent.slot_count()
  require edited.keeps_outside(before, parent.slot_area(slot)),
    edits_slots(edited, after, parent, slot, slot + 1)
  require agree_outside(was, now, parent.slot_area(slot))
  require holds(after, child_of(after.nodes, parent, slot), now, parent.slot_area(slot))
  claim has_children(after, parent, now, parent.slot_count())
    and after.keeps_outside(before, parent.area())
  claim is_tree(after.nodes, after.lists, parent, now) == (occupancy(after.nodes, parent) >= 2)

  // The edit touched only blocks for that slot's pages, and the node's own is for more than those.
  spares_its_parent(before, edited, parent, slot)
  sets_one_child(before, after, parent, was, now, slot, parent.slot_count())
}

pub proof fn spares_its_parent(before: Arena, after: Arena, parent: Entry, slot: Int) {
  require is_live(before.nodes, parent),
    0 <= slot < parent.slot_count(),
    after.keeps_outside(before, parent.slot_area(slot))
  claim not parent.slot_area(slot).contains(parent.area())
  claim after.nodes.held(parent.block()) == before.nodes.held(parent.block())
}

pub proof fn starts_in_its_slot(
  arena: Arena,
  parent: Entry,
  slot: Int,
  below: Entry,
  model: Model,
) {
  require parent.is_valid_node(), 0 <= slot < parent.slot_count()
  require holds(arena, below, model, parent.slot_area(slot)), not below.is_empty()
  claim parent.area().has(below.first()) and node.slot_of(parent, below.start()) == slot

  prove below.first() < below.end()

  entry.slot_for_finds_the_area(parent, below.start())
}

pub proof fn has_no_children(nodes: Pool<2>, parent: Entry) {
  require is_live(nodes, parent), is_empty_from(nodes, parent, 0)
  claim occupancy(nodes, parent) == 0
}

pub proof fn stay_trees(before: Arena, after: Arena, trees: [Entry], model: Model) {
  require are_trees(before, trees, model)
  require every tree in trees { after.keeps_inside(before, tree.area()) }
  claim are_trees(after, trees, model)

  prove every at in 0..trees.size { is_tree(after.nodes, after.lists, trees[at], model) } by {
    still_holds(before, after, trees[at], model, model, trees[at].area())
  }
}

// A new run can go in a row of pieces, between two that it doesn't overlap.
pub proof fn joins_the_row(
  arena: Arena,
  pieces: [Entry],
  at: Int,
  run: Entry,
  was: Model,
  now: Model,
  area: Area,
) {
  require leaf.covers(pieces, was, area), are_trees(arena, pieces, was), 0 <= at <= pieces.size
  require leaf.is_new_run(run, was, now), area.contains(run.area())
  require at == 0 or pieces[at - 1].end() <= run.first(),
    at == pieces.size or run.end() <= pieces[at].first()

  spec longer = pieces[..at] + [run] + pieces[at..]
  claim leaf.covers(longer, now, area) and are_trees(arena, longer, now)

  prove every other in 0..at { pieces[other].end() <= run.first() } by {
    leaf.is_in_order(pieces, was, other, at - 1)
  }

  prove every other in at..pieces.size { run.end() <= pieces[other].first() } by {
    leaf.is_in_order(pieces, was, at, other)
  }

  prove every other in 0..pieces.size { is_tree(arena.nodes, arena.lists, pieces[other], now) } by {
    still_holds(arena, arena, pieces[other], was, now, pieces[other].area())
  }
}

// No subtree is all holes.
pub proof fn has_a_page(arena: Arena, tree: Entry, model: Model) {
  require is_tree(arena.nodes, arena.lists, tree, model)
  claim not is_vacant(model, tree.first(), tree.end())
  decreases max(tree.area().size(), 0)

  if tree.is_node() {
    spec slot = node.children_of(arena.nodes, tree).find_where(below => not below.is_empty()) else 0
    goes_down(arena, tree, model, slot)
    has_a_page(arena, child_of(arena.nodes, tree, slot), model)
  } else {
    leaf.counts_its_pages(arena.lists, tree, model)
    models.mapped_is_zero_if_vacant(model, tree.first(), tree.end())
  }
}
