// What a table is meant to hold, in the words that the claims use. None of this is ever run.
//
// Pages and frames go by their numbers here, so each is below 2^52.

pub const page_limit = 1 << 52

// The frame of each page that's mapped.
pub type Model = SpecMap<Int, Int>

// Whether this is the right translation of an address whose page has this frame, or has none.
pub spec fn is_answer(physical: u64?, frame: Int?, address: u64) -> Bool {
  if frame is some(number) {
    physical is some(found) and found == number * 4096 + address % 4096
  } else {
    physical is none
  }
}

// The pages from `first` up to `end`, which is left out.
pub spec data Area { first: Int, end: Int }

pub spec fn everywhere() -> Area { Area { first: 0, end: page_limit } }
pub spec fn Area.size(self) -> Int { @end - @first }
pub spec fn Area.has(self, page: Int) -> Bool { @first <= page < @end }
pub spec fn Area.contains(self, inner: Area) -> Bool { @first <= inner.first and inner.end <= @end }

// Returns the pages whose numbers are the same as this one's, apart from some low bits.
pub spec fn around(page: Int, bits: Int) -> Area {
  opaque

  require page >= 0, bits >= 0
  claim result.has(page) and result.first >= 0

  Area { first: (page >> bits) << bits, end: ((page >> bits) + 1) << bits }
}

// Whether these are all the pages that have some prefix.
pub spec fn Area.is_aligned(self) -> Bool {
  opaque

  claim if result { 0 <= @first < @end <= page_limit }

  0 <= @first < @end <= page_limit and any bits in 0..53 { self == around(@first, bits) }
}

pub proof fn around_is_aligned(page: Int, bits: Int) {
  require 0 <= page < page_limit, 0 <= bits <= 52
  claim around(page, bits).is_aligned()
}

pub proof fn around_is_one_page(page: Int) {
  require page >= 0
  claim around(page, 0).size() == 1
}

pub proof fn around_shares_a_prefix(page: Int, other: Int, bits: Int) {
  require page >= 0, other >= 0, 0 <= bits <= 52
  claim around(page, bits).has(other) == (page >> bits == other >> bits)

  claim if page >> bits == other >> bits { around(page, bits) == around(other, bits) }
}

pub proof fn around_nests(page: Int, fewer: Int, more: Int) {
  require page >= 0, 0 <= fewer <= more <= 52
  claim around(page, more).contains(around(page, fewer))
  claim fewer == more or around(page, fewer).size() < around(page, more).size()
  decreases more - fewer

  if fewer < more {
    around_nests(page, fewer + 1, more)
    around_doubles(page, fewer)
  }
}

pub proof fn around_doubles(page: Int, bits: Int) {
  require page >= 0, 0 <= bits < 52
  claim around(page, bits + 1).contains(around(page, bits))
    and around(page, bits + 1).size() == 2 * around(page, bits).size()
}

// An aligned area with two pages in it has every page that shares their common prefix.
pub proof fn aligned_area_contains(area: Area, a: Int, b: Int, bits: Int) {
  require area.is_aligned(), area.has(a), area.has(b), 1 <= bits <= 52
  require not around(a, bits - 1).has(b)
  claim area.contains(around(a, bits))

  prove every own in 0..53 {
    if area == around(area.first, own) { area.contains(around(a, bits)) }
  } by {
    if own < bits { around_nests(a, own, bits - 1) } else { around_nests(a, bits, own) }
  }
}

pub spec fn is_vacant(model: Model, first: Int, end: Int) -> Bool {
  every page in first..end { model.get(page) is none }
}

// Whether an area's mapped pages are all in this part of it.
pub spec fn is_all_of(part: Area, model: Model, area: Area) -> Bool {
  area.contains(part)
    and is_vacant(model, area.first, part.first)
    and is_vacant(model, part.end, area.end)
}

pub spec fn agree(a: Model, b: Model, area: Area) -> Bool {
  every page in area.first..area.end { a.get(page) == b.get(page) }
}

// Whether a model has lost the pages from `first` up to `end`, and is otherwise as it was.
pub spec fn is_cleared(was: Model, now: Model, first: Int, end: Int) -> Bool {
  every page: Int {
    now.get(page) == if first <= page < end { none } else { was.get(page) }
  }
}

pub spec fn without_range(model: Model, first: Int, end: Int) -> Model {
  opaque

  require 0 <= first, end <= page_limit
  decreases max(end - first, 0)
  claim is_cleared(model, result, first, end)

  if end <= first { model } else { without_range(model, first, end - 1).without(end - 1) }
}

// Whether a model has gained the pages from `first` up to `end`, with adjacent frames from this
// one, and is otherwise as it was.
pub spec fn is_filled(was: Model, now: Model, first: Int, end: Int, frame: Int) -> Bool {
  every page: Int {
    if first <= page < end {
      now.get(page) == frame + page - first
    } else {
      now.get(page) == was.get(page)
    }
  }
}

pub spec fn with_range(model: Model, first: Int, end: Int, frame: Int) -> Model {
  opaque

  require 0 <= first, 0 <= frame <= page_limit, end <= page_limit
  decreases max(end - first, 0)
  claim is_filled(model, result, first, end, frame)

  if end <= first { return model }
  with_range(model, first, end - 1, frame).with_entry(end - 1, frame + end - 1 - first)
}

// Whether the pages from `first` up to `end` are in the address space, and would be after a move.
pub spec fn can_shift(first: Int, end: Int, distance: Int) -> Bool {
  0 <= first <= end <= page_limit and 0 <= first + distance and end + distance <= page_limit
}

// Whether a mapped page is outside those from `first` up to `end`, and is in their new place.
pub spec fn is_in_the_way(model: Model, page: Int, first: Int, end: Int, distance: Int) -> Bool {
  model.get(page) is not none and not (first <= page < end) and first <= page - distance < end
}

// Whether a model has lost the pages from `first` up to `end`, has each page and hole below
// `done` again at its new place, and is otherwise as it was.
pub spec fn is_moved(
  was: Model,
  now: Model,
  first: Int,
  end: Int,
  distance: Int,
  done: Int,
) -> Bool {
  every page: Int {
    now.get(page)
      == if first <= page - distance < done {
        was.get(page - distance)
      } else if first <= page < end {
        none
      } else {
        was.get(page)
      }
  }
}

// Returns how many pages are mapped from `first` up to `end`.
pub spec fn mapped(model: Model, first: Int, end: Int) -> Int {
  opaque

  decreases max(end - first, 0)
  claim 0 <= result <= max(end - first, 0)

  if end <= first { return 0 }
  mapped(model, first, end - 1) + Int(model.get(end - 1) is not none)
}

pub proof fn mapped_splits(model: Model, first: Int, middle: Int, end: Int) {
  require first <= middle <= end
  claim mapped(model, first, end) == mapped(model, first, middle) + mapped(model, middle, end)
}

pub proof fn mapped_is_zero_if_vacant(model: Model, first: Int, end: Int) {
  claim (mapped(model, first, end) == 0) == is_vacant(model, first, end)
}

pub proof fn mapped_is_all_if_full(model: Model, first: Int, end: Int) {
  require first <= end, every page in first..end { model.get(page) is not none }
  claim mapped(model, first, end) == end - first
}

pub proof fn mapped_in_part(part: Area, model: Model, area: Area) {
  require is_all_of(part, model, area), part.size() >= 0
  claim mapped(model, area.first, area.end) == mapped(model, part.first, part.end)
}

pub proof fn mapped_loses_one(model: Model, page: Int, first: Int, end: Int) {
  require model.get(page) is not none
  claim mapped(model.without(page), first, end)
    == mapped(model, first, end) - Int(first <= page < end)
}

proof fn mapped_agrees(a: Model, b: Model, first: Int, end: Int) {
  require agree(a, b, Area { first, end })
  claim mapped(a, first, end) == mapped(b, first, end)
}

// An edit to some pages changes the total by as much as it changes their own count.
pub proof fn mapped_changes_within(was: Model, now: Model, first: Int, end: Int) {
  require 0 <= first <= end <= page_limit
  require every page: Int { first <= page < end or was.get(page) == now.get(page) }
  claim mapped(now, 0, page_limit) - mapped(was, 0, page_limit)
    == mapped(now, first, end) - mapped(was, first, end)

  mapped_splits(was, 0, first, page_limit)
  mapped_splits(was, first, end, page_limit)
  mapped_splits(now, 0, first, page_limit)
  mapped_splits(now, first, end, page_limit)
  mapped_agrees(was, now, 0, first)
}
