// Resizes nodes, by taking a subtree apart and building it again from its pages. That lets a node
// change by many bits in one pass, and counts exactly how full the new one will be.
import ./arena { Arena }
import ./entry { Entry, Width, empty_entry, highest_difference, max_width, offset_bits }
import ./node { Header }

// A rebuild takes time for every page beneath the node, and a few well-placed pages can make a
// small node over a huge subtree look too full and too empty by turns. So a node that's built over
// n pages isn't rebuilt until n / 8 have come or gone, and each change pays for a fixed share of
// the work.
const pages_per_change = 8

// Whether a node should widen or narrow, and has cooled down enough to do so.
pub fn is_due(arena: Arena, tree: Entry) -> Bool {
  if not tree.is_node() { return false }
  counts = node.header(arena, tree)
  counts.cooldown == 0 and (is_sparse(tree, counts) or may_widen(tree, counts))
}

// Narrowing waits for a quarter, so that a node that has just widened isn't close to it.
fn is_sparse(tree: Entry, counts: Header) -> Bool { 4 * counts.occupied <= tree.slot_count() }

// This is only a hint, since one half of an unguarded child may be empty. `build` decides.
fn may_widen(tree: Entry, counts: Header) -> Bool {
  tree.shift() > offset_bits
    and tree.width() < max_width
    and node.is_half_full(counts.occupied + counts.unguarded, tree.width() + 1)
}

// Rebuilds a subtree if it's due.
pub fn resize(edit arena: Arena, tree: Entry) -> Entry {
  if not is_due(arena, tree) { return tree }
  var pages = List<Entry>()
  dismantle(edit arena, tree, edit pages)
  build(edit arena, pages)
}

// Rebuilds a whole tree in a new arena, which leaves no free blocks. The old arena is dropped
// first.
pub fn repack(edit arena: Arena, root: Entry) -> Entry {
  var pages = List<Entry>()
  dismantle(edit arena, root, edit pages)
  arena = Arena.new()
  if pages.is_empty() { empty_entry } else { build(edit arena, pages) }
}

// Releases a tree's nodes, and lists its pages in order of address.
// allow(may-not-terminate): each level uses up at least one of a page number's 52 bits.
fn dismantle(edit arena: Arena, tree: Entry, edit pages: List<Entry>) {
  if tree.is_node() {
    for slot in 0..tree.slot_count() {
      dismantle(edit arena, node.child(arena, tree, slot), edit pages)
    }

    node.release(edit arena, tree)
  } else if not tree.is_empty() {
    pages.push(tree)
  }
}

// Builds a tree of pages that are in order, with every node as wide as it may be.
//
// A node with c children takes at most 2c + 1 cells, which is at most 5(c - 1). The c - 1 of all
// the nodes add up to one less than the number of pages, so the tree takes under 5 cells a page.
// allow(may-not-terminate): each level uses up at least one of a page number's 52 bits.
fn build(edit arena: Arena, pages: [Entry]) -> Entry {
  require not pages.is_empty()

  if pages.size == 1 { return pages[0] }
  top = highest_difference(pages[0].prefix(), pages[pages.size - 1].prefix()) + 1
  width = widest_half_full(pages, top)
  shift = top - width
  tree = node.create(edit arena, pages[0].prefix(), shift, width, pages.size / pages_per_change)

  var start = 0
  for end in 1..=pages.size {
    if end == pages.size or pages[end].prefix() >> shift != pages[start].prefix() >> shift {
      subtree = build(edit arena, pages[start..end])
      node.adopt(edit arena, tree, subtree)
      start = end
    }
  }

  node.check_half_full(arena, tree)
  tree
}

// Returns the most index bits, from `top` down, that leave a node of these pages at least half
// full.
fn widest_half_full(pages: [Entry], top: Int) -> Width {
  // Two neighbors are in different slots once the index takes in the highest bit where they differ.
  var partings = [0; 64]
  for at in 1..pages.size {
    partings[highest_difference(pages[at - 1].prefix(), pages[at].prefix())] += 1
  }

  // Another bit never makes a node fuller, so the search can stop at the first that's too many.
  var width = 0, occupied = 1
  while width < min(top - offset_bits, max_width) {
    occupied += partings[top - width - 1]
    if not node.is_half_full(occupied, width + 1) { break }
    width += 1
  }

  width
}
