// What it takes for a subtree to be right. Every edit keeps this true. None of it is ever run.
import ./arena { Arena }
import ./entry { Entry }
import ./leaf
import ./model as models { Area, Model, agree, is_all_of, is_vacant }
import ./node { child_of, is_live, occupancy }
import ./pool { Pool }

part proofs/subtree

// Whether an entry, with all that's beneath it, maps an area's pages just as the model does.
pub spec fn holds(arena: Arena, tree: Entry, model: Model, area: Area) -> Bool {
  is_placed(tree, model, area)
    and (tree.is_empty() or is_tree(arena.nodes, arena.lists, tree, model))
}

// Whether an entry is within an area, and nothing else in that area is mapped.
pub spec fn is_placed(tree: Entry, model: Model, area: Area) -> Bool {
  if tree.is_empty() {
    is_vacant(model, area.first, area.end)
  } else {
    is_all_of(tree.area(), model, area)
  }
}

// Whether a leaf or a node is right for the pages that it covers. A node has to have something to
// choose between.
pub spec fn is_tree(nodes: Pool<2>, lists: Pool<1>, tree: Entry, model: Model) -> Bool {
  opaque

  decreases max(tree.area().size(), 0)
  claim if not tree.is_node() { result == leaf.is_sound(lists, tree, model) }
  claim if tree.is_node() and result { is_live(nodes, tree) and occupancy(nodes, tree) >= 2 }

  if not tree.is_node() { return leaf.is_sound(lists, tree, model) }
  is_live(nodes, tree) and occupancy(nodes, tree) >= 2 and every slot in 0..tree.slot_count() {
    below = child_of(nodes, tree, slot)
    is_placed(below, model, tree.slot_area(slot))
      and (below.is_empty() or is_tree(nodes, lists, below, model))
  }
}

pub spec fn are_trees(arena: Arena, trees: [Entry], model: Model) -> Bool {
  every tree in trees { is_tree(arena.nodes, arena.lists, tree, model) }
}

// Whether this many of a node's slots are right, from the first.
pub spec fn has_children(arena: Arena, parent: Entry, model: Model, count: Int) -> Bool {
  children_hold(arena.nodes, arena.lists, parent, model, count)
}

pub spec fn children_hold(
  nodes: Pool<2>,
  lists: Pool<1>,
  parent: Entry,
  model: Model,
  count: Int,
) -> Bool {
  opaque

  claim if count <= 0 { result }

  every slot in 0..count {
    below = child_of(nodes, parent, slot)
    is_placed(below, model, parent.slot_area(slot))
      and (below.is_empty() or is_tree(nodes, lists, below, model))
  }
}

// Whether a node's slots are all empty, from this one on.
pub spec fn is_empty_from(nodes: Pool<2>, parent: Entry, first: Int) -> Bool {
  every slot in first..parent.slot_count() { child_of(nodes, parent, slot).is_empty() }
}

// Whether nothing has changed but a node's header, some of its slots, and what's beneath those.
pub spec fn edits_slots(before: Arena, after: Arena, parent: Entry, first: Int, end: Int) -> Bool {
  area = Area { first: parent.slot_first(first), end: parent.slot_first(end) }
  is_live(before.nodes, parent)
    and is_live(after.nodes, parent)
    and (every slot in 0..parent.slot_count() {
      first <= slot < end
        or child_of(after.nodes, parent, slot) == child_of(before.nodes, parent, slot)
    })
    and after.lists.keeps_outside(before.lists, area)
    and every block: Int {
      if block != parent.block()
          and before.nodes.held(block) is some(held)
          and not area.contains(held.owner) {
        after.nodes.held(block) == held
      }
    }
}

// Whether two models differ only within an area.
pub spec fn agree_outside(a: Model, b: Model, area: Area) -> Bool {
  every page: Int { area.has(page) or a.get(page) == b.get(page) }
}
