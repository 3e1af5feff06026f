// Decides when a node is due to be rebuilt.
import ./arena { Arena }
import ./build { is_plain_pair }
import ./entry { Entry, empty_entry, max_width, offset_bits }
import ./node { Header }
import ./solid

// Whether a node should widen or narrow, and has cooled down enough to do so. Needless cuts don't
// wait, since reads pay for each of them and end no wait. Undoing them only makes slots larger, and
// those can't get smaller again without a wait.
pub fn is_due(arena: Arena, tree: Entry) -> Bool {
  if not tree.is_node() { return false }
  if tree.width() == 1
      and is_plain_pair([node.child(arena, tree, 0), node.child(arena, tree, 1)], tree.top()) {
    return false
  }

  counts = node.header(arena, tree)
  if has_needless_cuts(arena, tree, counts) { return true }
  not counts.wait.is_cooling()
    and (node.is_sparse(counts.occupied, tree.width()) or may_widen(tree, counts))
}

// Whether a node cuts solid runs more finely than it needs to, as it may once their holes have been
// filled, or when they've come after it was built.
fn has_needless_cuts(arena: Arena, tree: Entry, counts: Header) -> Bool {
  if counts.solid_slots == 0 { return false }
  if counts.solid_pairs >= solid.too_many_slots { return true }

  // A node that's too small for that goes when one run could take its place.
  if tree.slot_count() > 2 * solid.too_many_slots { return false }
  var whole = empty_entry
  for slot in 0..tree.slot_count() {
    next = node.child(arena, tree, slot)
    if next.is_empty() { continue }
    if not next.is_run() { return false }
    if whole.is_empty() {
      whole = Entry.run(next.start(), next.span(), next.first_frame(), is_solid: true)
    } else if solid.can_join(whole, next) {
      whole = whole.with_span(whole.span() + next.span())
    } else {
      return false
    }
  }

  true
}

// This is only a hint, since one half of an unguarded child may be empty. `build` decides.
// Widening just to cut solid runs in two would shorten no walk.
fn may_widen(tree: Entry, counts: Header) -> Bool {
  tree.shift() > offset_bits
    and tree.width() < max_width
    and counts.solid_slots < solid.enough_slots
    and (counts.solid_slots == 0 or counts.unguarded > 0)
    and node.is_half_full(counts.occupied + counts.unguarded + counts.solid_slots, tree.width() + 1)
}
