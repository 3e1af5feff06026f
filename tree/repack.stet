// Keeps the arena within its bound, by rebuilding the whole tree in new pools. Every edit ends
// here, since the root has no parent to resize it.
import ./arena { Arena }
import ./due { is_due }
import ./entry { Entry }
import ./lists
import ./model { Model, everywhere, mapped, page_limit }
import ./pool { Pool }
import ./rebuild
import ./subtree { holds }
import ./waiting { Scope, everything, scope_of }

// A repacked table takes under 80 bytes a page, and the gap keeps repacking rare.
pub const max_bytes_per_page = 128

// Resizes the root if it's due, and keeps the arena within its bound. One repack usually does
// both.
pub fn tidy(edit arena: Arena, root: Entry, page_count: Size, model: ProofOnly<Model>) -> Entry {
  proved require holds(arena, root, model, everywhere()), page_count == mapped(model, 0, page_limit)
  claim holds(arena, result, model, everywhere()) and not is_too_large(arena, page_count)

  var resized = root
  if not needs_repacking(arena, page_count) {
    if not is_due(arena, root) { return root }
    resized = repack(edit arena, root, page_count, model, scope_of(arena, root))
    if not needs_repacking(arena, page_count) { return resized }
  }

  // The bound can't wait for the nodes that are cooling.
  repack(edit arena, resized, page_count, model)
}

// Does the same after a map or an unmap of one page. One that's made in place changes no
// node's counts, so the root can't have come due. Only the bound has to be checked then, since a
// list may have grown, or the bound may have fallen by a page's worth.
pub inline fn tidy_after_a_page(
  edit arena: Arena,
  edit root: Entry,
  is_in_place: Bool,
  page_count: Size,
  model: ProofOnly<Model>,
) {
  proved require holds(arena, root, model, everywhere()), page_count == mapped(model, 0, page_limit)
  claim holds(arena, root, model, everywhere()) and not is_too_large(arena, page_count)

  if not is_in_place or is_too_large(arena, page_count) {
    root = tidy(edit arena, root, page_count, model)
  }
}

// Beside a large range the bound is so high that it would never make the arena shrink.
fn needs_repacking(arena: Arena, page_count: Size) -> Bool {
  is_too_large(arena, page_count) or arena.is_mostly_free()
}

fn is_too_large(arena: Arena, page_count: Size) -> Bool {
  arena.bytes() > max_bytes_per_page * page_count
}

// Rebuilds a whole tree. Lists are slow to move, so they only get a new pool if a third of theirs
// is free, or if it has more than the 48 bytes a page that the nodes leave for it.
//
// If the scope leaves some node whole, the lists only move if that frees enough to pay for going
// through every node.
pub fn repack(
  edit arena: Arena,
  root: Entry,
  page_count: Size,
  model: ProofOnly<Model>,
  scope: Scope = everything,
) -> Entry {
  proved require holds(arena, root, model, everywhere()), page_count == mapped(model, 0, page_limit)
  claim holds(arena, result, model, everywhere())
  claim if scope == everything {
    arena.nodes.bytes() <= 80 * page_count and arena.lists.bytes() <= 48 * page_count
  }

  most_pieces = if scope.is_unlimited() { arena.nodes.cells_in_use() } else { 0 }
  var pieces =
    rebuild.take_apart(edit arena, root, scope, model, proof_only(everywhere()), most_pieces)
  tree = pieces.put_together_as_root(edit arena, model)

  if not arena.lists.is_wasteful() and arena.lists.bytes() <= 48 * page_count { return tree }
  if arena.lists.free_bytes() < arena.nodes.bytes() and pieces.has_nodes() { return tree }
  room = 4 * arena.lists.cells_in_use()
  old_lists = replace(edit arena.lists, Pool.with_room(room))
  lists.move_in(edit arena, old_lists, tree, model, proof_only(everywhere()))
}
