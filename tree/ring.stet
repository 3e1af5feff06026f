// How a list's ring of slots stands for the pages that it spans. None of this is ever run.
import ./model { Area, Model, agree, is_vacant, mapped }

// A frame's number for each slot, or none at a hole.
pub type Ring = List<Int?>

// Returns the slot that a page has in a ring of this size.
pub spec fn place(page: Int, size: Int) -> Int {
  opaque

  claim if size > 0 { 0 <= result < size }

  if size > 0 { page.floor_mod(size) } else { 0 }
}

pub spec fn filled(ring: Ring) -> Int { ring.count(frame => frame is not none) }

// Whether a ring has the frames of the pages from `first` up to `end`, and holes everywhere else.
pub spec fn spans(ring: Ring, model: Model, first: Int, end: Int) -> Bool {
  opaque

  claim if result { ring.size > 0 and 0 <= end - first <= ring.size }

  ring.size > 0 and 0 <= end - first <= ring.size and every page in first..first + ring.size {
    ring[place(page, ring.size)] == if page < end { model.get(page) } else { none }
  }
}

proof fn places_repeat(page: Int, size: Int) {
  require size > 0
  claim place(page + size, size) == place(page, size)
}

pub proof fn places_are_adjacent(page: Int, later: Int, size: Int) {
  require size > 0, 0 <= later - page < size - place(page, size)
  claim place(later, size) == place(page, size) + later - page
}

proof fn place_is_used(first: Int, slot: Int, size: Int) {
  require 0 <= slot < size
  claim place(first + place(slot - first, size), size) == slot
}

pub proof fn has_the_frame(ring: Ring, model: Model, first: Int, end: Int, page: Int) {
  require spans(ring, model, first, end), first <= page < first + ring.size
  claim ring[place(page, ring.size)] == if page < end { model.get(page) } else { none }
}

pub proof fn starts_empty(ring: Ring, model: Model, first: Int) {
  require ring.size > 0, filled(ring) == 0
  claim spans(ring, model, first, first)
}

pub proof fn ignores_other_pages(ring: Ring, before: Model, after: Model, first: Int, end: Int) {
  require spans(ring, before, first, end), agree(before, after, Area { first, end })
  claim spans(ring, after, first, end)
}

// A span can take in holes at either end, or drop them, and no slot has to move.
pub proof fn stretches(ring: Ring, model: Model, inner: Area, outer: Area) {
  require outer.contains(inner), inner.size() >= 0, outer.size() <= ring.size
  require is_vacant(model, outer.first, inner.first), is_vacant(model, inner.end, outer.end)
  claim spans(ring, model, inner.first, inner.end) == spans(ring, model, outer.first, outer.end)

  if spans(ring, model, outer.first, outer.end) {
    prove every page in outer.first + ring.size..inner.first + ring.size {
      ring[place(page, ring.size)] is none
    } by {
      places_repeat(page - ring.size, ring.size)
    }
  }
}

// Writing one page's slot changes no other page.
pub proof fn sets_one_page(
  ring: Ring,
  before: Model,
  after: Model,
  first: Int,
  end: Int,
  page: Int,
) {
  require spans(ring, before, first, end), first <= page < first + ring.size, page <= end
  require every other in first..end { other == page or before.get(other) == after.get(other) }
  claim spans(
    ring.with_item_at(place(page, ring.size), after.get(page)),
    after,
    first,
    max(end, page + 1),
  )

  // No two pages of a span share a slot.
  prove every other in first..first + ring.size {
    other == page or place(other, ring.size) != place(page, ring.size)
  }
}

pub proof fn counts_its_pages(ring: Ring, model: Model, first: Int, end: Int) {
  require spans(ring, model, first, end)
  claim filled(ring) == mapped(model, first, end)
  decreases end - first

  if first == end {
    prove every slot in 0..ring.size { ring[slot] is none } by {
      place_is_used(first, slot, ring.size)
    }
  } else {
    counts_its_pages(ring.with_item_at(place(end - 1, ring.size), none), model, first, end - 1)
  }
}
