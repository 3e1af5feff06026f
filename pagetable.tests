import random
import ./test/support/order { Order }
import ./test/support/places { all_pages, last_page, tib_pages, tib_start }
import ./tests/models/answers { extent, try_to_map, try_to_move }
import ./tests/models/ranges as extent_model { Ranges }
import ./tests/models/twins { Call, Frames, Twins }
import ./tests/numbers { Neighborhood, in_order, numbers_below }
import ./tests/tables { Allowance, five_single_pages, mapping, one_range }
import ./tree/audit
import ./tree/node

test "a list has the longest extents within its range, lowest first" {
  pages = five_single_pages()
  expect pages.list_range(0, all_pages)
    == [extent(0x1000, 0x8000, 3), extent(0x4000, 0x20000, 1), extent(0x6000, 0x22000, 1)]
  expect pages.list_range(0x2000, 1) == [extent(0x2000, 0x9000, 1)]
  expect pages.list_range(0x2000, 0) == [] and pages.list_range(0x5000, 1) == []
}

test "an extent doesn't go on past the last frame" {
  var pages = PageTable.new()
  pages.map(0, last_page)
  pages.map(0x1000, 0)
  expect pages.list_range(0, all_pages) == [extent(0, last_page, 1), extent(0x1000, 0, 1)]
}

test "a range may reach the top of the address space, but not pass it" {
  var pages = PageTable.new()
  pages.map(last_page, 0)
  expect pages.list_range(last_page, 1) == [extent(last_page, 0, 1)]
  expect pages.list_range(last_page, 2) fails :too_long(0xffff_ffff_ffff_f000)
  expect pages.list_range(0, each(all_pages + 1, u64.max_value())) fails :too_long(0)
  expect pages.list_range(0x1001, each(0, all_pages)) fails :misaligned(0x1001)
}

test "a gap is the lowest that lies wholly inside its range" {
  pages = five_single_pages()
  expect pages.find_gap(0x1000, 8, 1) == 0x5000 and pages.find_gap(0x1000, 8, 2) == 0x7000
  expect pages.find_gap(0x1000, 8, each(3, 9, u64.max_value())) is none
  expect pages.find_gap(0x1000, each(0, 8), 0) == 0x1000
  expect pages.find_gap(0x1001, 0, 0) fails :misaligned(0x1001)
  expect pages.find_gap(0x1000, all_pages, 0) fails :too_long(0x1000)
}

test "a gap may reach the top of the address space" {
  var pages = PageTable.new()
  expect pages.find_gap(0, all_pages, all_pages) == 0
  pages.map(0, 0)
  expect pages.find_gap(0, all_pages, all_pages - 1) == 0x1000
  pages.map(last_page, 0)
  expect pages.find_gap(0, all_pages, all_pages - 1) is none
  expect pages.find_gap(last_page, 1, 1) is none and pages.find_gap(last_page, 1, 0) == last_page
}

test "unmapping a range passes over holes, and returns what was there" {
  var pages = five_single_pages()
  expect pages.unmap_range(0x2000, 4) == [extent(0x2000, 0x9000, 2), extent(0x4000, 0x20000, 1)]
  expect pages.page_count == 2 and pages.find_gap(0x1000, 8, 3) == 0x2000
  expect pages.unmap_range(0, all_pages) == [extent(0x1000, 0x8000, 1), extent(0x6000, 0x22000, 1)]
  expect pages.page_count == 0 and pages.arena_bytes() == 0
}

test "a range unmap that's refused, or finds nothing, changes nothing" {
  var pages = five_single_pages()
  before = copy pages
  expect pages.unmap_range(0x1001, each(0, 1, all_pages)) fails :misaligned(0x1001)
  expect pages.unmap_range(0x1000, all_pages) fails :too_long(0x1000)
  expect pages.unmap_range(0x2000, 0) == [] and pages.unmap_range(0x5000, 1) == []
  expect is_laid_out_as(pages, before)
}

test "a range is mapped whole or not at all" {
  var pages = PageTable.new()
  pages.map_range(0x10000, 3, 0x50000)
  expect pages.translate(0x12abc) == 0x52abc
  before = copy pages
  expect pages.map_range(0xe000, each(8, 1 << 28), 0x90000) fails :already_mapped(0x10000)
  expect pages.map_range(0x11000, 8, 0x90000) fails :already_mapped(0x11000)
  expect pages.translate(each(0xe000, 0xffff, 0x13000)) is none
  expect pages.page_count == 3 and is_laid_out_as(pages, before)
}

test "a range map gives the first refusal that applies" {
  var pages = PageTable.new()
  pages.map_range(0xffff_ffff_ffff_e000, 2, 0)
  expect pages.translate(u64.max_value()) == 0x1fff
  before = copy pages

  pages.map_range(0xffff_ffff_ffff_e000, 0, 0)
  expect pages.map_range(0xffff_ffff_ffff_e000, 3, 0) fails :too_long(0xffff_ffff_ffff_e000)
  expect pages.map_range(0, 2, last_page) fails :too_long(0)
  expect pages.map_range(0, each((1 << 28) + 1, u64.max_value()), 0) fails :too_long(0)
  expect pages.map_range(0x1001, each(0, all_pages), 0x2002) fails :misaligned(0x1001)
  expect pages.map_range(0x1000, each(0, all_pages), 0x2002) fails :misaligned(0x2002)
  expect pages.page_count == 2 and is_laid_out_as(pages, before)
}

test "range calls pass over a large hole in a list or a node, but not a page inside it" {
  // The list's ring wraps around at page 8,192.
  var pages = mapping(numbers_below(8000).map(n => n + 5000))
  _ = pages.unmap_range(6001 * 4096, 5000)
  expect pages.find_gap(5000 * 4096, 8000, 5000) == 6001 * 4096
  page: u64 = each(6001, 7167, 7168, 8191, 8192, 9217, 11_000) * 4096
  frame = each(0, last_page)
  pages.map(page, frame)
  expect pages.find_gap(5000 * 4096, 8000, 5000) is none
  expect pages.unmap_range(6001 * 4096, 5000) == [extent(page, frame, 1)]
  expect pages.translate(page) is none
}

test "a range of 1 TiB stays small when a page is cut out of it" {
  var pages = one_range(tib_start, tib_pages)
  expect pages.page_count == 1 << 28 and pages.arena_bytes() < 10_000
  expect pages.unmap(0x7f92_3456_7000) == 0x80_0000_1000
  expect pages.arena_bytes() < 10_000
  both = [
    extent(tib_start, 0x1000, 1 << 27),
    extent(0x7f92_3456_8000, 0x80_0000_2000, (1 << 27) - 1),
  ]
  expect pages.list_range(0, all_pages) == both
  expect pages.find_gap(tib_start, tib_pages, 1) == 0x7f92_3456_7000
  expect pages.unmap_range(0, all_pages) == both
  expect pages.page_count == 0 and pages.arena_bytes() == 0
}

test "a large range by itself takes a slot for each 8 GiB" {
  chunks: u64 = each(2, 8, 128)
  expect root_slots(one_range(1 << 40, chunks << 21)) == chunks
}

test "a large range may end at the top of both address spaces" {
  count = each(65, (1 << 22) + 1, tib_pages)
  start = 0 -% count * 4096
  var pages = PageTable.new()
  pages.map_range(start, count, start)
  expect pages.translate(u64.max_value()) == u64.max_value() and pages.translate(start - 1) is none
  expect pages.list_range(0, all_pages) == [extent(start, start, count)]
}

test "a large range doesn't become a list, however much allowance there is" {
  var pages = one_range(tib_start, 1 << 19)
  set_allowance(edit pages, 1 << 40)
  pages.map(tib_start - 4096, each(0, last_page))
  pages.map(tib_start + (4096 << 19), each(0x1000 + (4096 << 19), last_page))
  _ = pages.unmap(tib_start + 4096 * 12_345)
  expect pages.arena_bytes() < 10_000
}

test "a large range doesn't take a slot for each page in a hole among dense ones" {
  var pages = mapping(numbers_below(4096))
  _ = pages.unmap_range(1001 * 4096, 2000)
  pages.map_range(1001 * 4096, 2000, 0x5000)
  expect root_slots(pages) <= 256
  expect audited(pages).pages == 4096
  expect pages.list_range(1000 * 4096, 2002)
    == [extent(1000 * 4096, 0, 1), extent(1001 * 4096, 0x5000, 2000), extent(3001 * 4096, 0, 1)]
}

test "a large range takes few runs, whatever is mapped around it, before or after" (seed: u64) {
  // The heap stops just past a power of two, so its node is half empty, and has long to wait.
  var rng = random.new(seed), pages = Allowance.all[rng.below(2)].table()
  stride = rng.between(1, 1 << rng.below(15))
  base = 1 << 30
  size = (1 << (4000 * stride).bit_width()) / stride + rng.between(1, 40)
  is_rising = rng.chance(0.5)
  for n in 0..size {
    pages.map(address_of(if is_rising { base + n * stride } else { base - 1 - n * stride }), 0)
  }

  count = rng.between(65, 2 * size * stride)
  distance = size * stride + rng.below(1 << rng.below(12))
  first = if is_rising { base + distance } else { base - distance - count }
  pages.map_range(address_of(first), u64(count), 0)

  // A node gives a range at most some 128 slots, and there are only a few at each of its ends.
  expect runs_in(pages, first, first + count) <= 400
  for n in 0..rng.below(2000) {
    number = if is_rising { first + count + n * stride } else { first - 1 - n * stride }
    pages.map(address_of(number), 0)
  }

  expect runs_in(pages, first, first + count) <= 400
  expect pages.list_range(address_of(first), u64(count))
    == [extent(address_of(first), 0, u64(count))]
  expect audited(pages).pages == pages.page_count
}

test "a large range is one run again once its guard pages are put back" {
  var pages = one_range(1 << 33, (1 << 21) - 5), rng = random.new(1)
  guard_count: u64 = each(1, 5, 100)
  offsets = in_order(
    Order.shuffled,
    List.filled_by(each(1, 300), n => u64(n * 6000 + rng.below(5000)) * 4096),
  )
  for offset in offsets { _ = pages.unmap_range((1 << 33) + offset, guard_count) }
  for offset in offsets {
    pages.map_range((1 << 33) + offset, guard_count, 0x1000 + offset)
  }

  expect pages.root == one_range(1 << 33, (1 << 21) - 5).root
}

test "a large range is one run again once its neighbors have gone" {
  var pages = one_range(1 << 32, 1 << 19), rng = random.new(1)
  neighbors = Set.of(
    List.filled_by(each(1, 2000), _ => u64((3 << 19) + rng.below(1 << rng.below(20))) * 4096)
  )
  for page in neighbors { pages.map(page, 0) }
  for page in neighbors { _ = pages.unmap(page) }
  expect pages.root == one_range(1 << 32, 1 << 19).root
}

test "a moved range keeps its frames, and its old place faults" {
  var pages = PageTable.new()
  pages.map_range(0x10000, 3, 0x50000)
  expect pages.move_range(0x10000, 3, 0x7f00_0000_0000) == 3
  expect pages.translate(0x7f00_0000_2abc) == 0x52abc and pages.page_count == 3
  expect pages.translate(0x10000) is none and pages.translate(0x12abc) is none
}

test "a moved range keeps its holes, and leaves the pages beside it" {
  var pages = PageTable.new()
  for (page, frame) in [(0x1000, 0x8000), (0x2000, 0x9000), (0x3000, 0xa000), (0x5000, 0x20000)] {
    pages.map(u64(page), u64(frame))
  }

  expect pages.move_range(0x2000, 5, 0x40000) == 3
  expect pages.list_range(0, all_pages)
    == [extent(0x1000, 0x8000, 1), extent(0x40000, 0x9000, 2), extent(0x43000, 0x20000, 1)]
}

test "a range may move onto part of itself, to where it is, or with nothing in it" {
  var pages = PageTable.new()
  pages.map_range(0x10000, 4, 0x50000)
  expect pages.move_range(0x10000, 4, 0x11000) == 4
  expect pages.list_range(0, all_pages) == [extent(0x11000, 0x50000, 4)]
  expect pages.move_range(0x11000, 4, 0xf000) == 4
  expect pages.list_range(0, all_pages) == [extent(0xf000, 0x50000, 4)]

  before = copy pages
  expect pages.move_range(0xf000, 4, 0xf000) == 4
  expect pages.move_range(0x80000, 8, 0x90000) == 0
  expect pages.move_range(0x80000, 8, 0xf000) fails :already_mapped(0xf000)
  expect pages.move_range(0xf000, 0, 0x10000) == 0
  expect is_laid_out_as(pages, before)
}

test "a move gives the first refusal that applies" {
  var pages = PageTable.new()
  pages.map_range(0x1000, 2, 0x8000)
  before = copy pages
  expect pages.move_range(0x1000, 2, last_page) fails :too_long(0x1000)
  expect pages.move_range(0x2000, 2, last_page) fails :too_long(0x2000)
  expect pages.move_range(last_page, 2, 0) fails :too_long(0xffff_ffff_ffff_f000)
  expect pages.move_range(0, each(all_pages + 1, u64.max_value()), 0) fails :too_long(0)
  expect pages.move_range(0x1001, 0, 0x2002) fails :misaligned(0x1001)
  expect pages.move_range(0x1000, each(0, all_pages), 0x2002) fails :misaligned(0x2002)
  expect pages.move_range(0, all_pages, 0) == 2
  expect is_laid_out_as(pages, before)

  expect pages.move_range(0x1000, 2, 0xffff_ffff_ffff_e000) == 2
  expect pages.translate(u64.max_value()) == 0x9fff
  pages.map(0x1000, 0)
  expect pages.move_range(0x1000, 2, last_page) fails :too_long(0x1000)
}

test "a move that would land on a page that stays is refused, and changes nothing" {
  var pages = five_single_pages()
  before = copy pages
  expect pages.move_range(0x1000, 3, 0x2000) fails :already_mapped(0x4000)
  expect pages.move_range(0x1000, 3, 0x4000) fails :already_mapped(0x4000)
  expect pages.move_range(0x1000, 4, 0x3000) fails :already_mapped(0x6000)
  expect pages.move_range(0x3000, 4, 0x1000) fails :already_mapped(0x1000)
  expect pages.move_range(0x4000, 3, 0) fails :already_mapped(0x1000)
  expect is_laid_out_as(pages, before)
}

// Three pages with a guard in the middle, and another object further on.
fn guarded_region_and_object() -> PageTable {
  var pages = PageTable.new()
  pages.map_range(0x10000, 3, 0x50000)
  _ = pages.unmap(0x11000)
  pages.map(0x21000, 0x90000)
  pages
}

test "a move is refused if a guard page would fall on another object" {
  var pages = guarded_region_and_object()
  before = copy pages
  expect pages.move_range(0x10000, 3, 0x20000) fails :already_mapped(0x21000)
  expect is_laid_out_as(pages, before)
  pages.map(0x22000, 0xa0000)
  expect pages.move_range(0x10000, 3, 0x20000) fails :already_mapped(0x21000)

  for page in [0x21000, 0x22000] { _ = pages.unmap(u64(page)) }
  expect pages.move_range(0x10000, 3, 0x20000) == 2
  expect pages.list_range(0, all_pages)
    == [extent(0x20000, 0x50000, 1), extent(0x22000, 0x52000, 1)]
}

test "a range with nothing mapped needs a free place too, and its own pages are never in the way" {
  var pages = guarded_region_and_object()
  expect pages.move_range(0x80000, 8, 0x20000) fails :already_mapped(0x21000)
  expect pages.move_range(0x80000, 8, 0x19000) == 0
  expect pages.move_range(0x80000, 0, 0x21000) == 0
  expect pages.move_range(0x10000, 3, 0x11000) == 2
  expect pages.list_range(0, all_pages)
    == [extent(0x11000, 0x50000, 1), extent(0x13000, 0x52000, 1), extent(0x21000, 0x90000, 1)]
}

test "a move may take over 2^28 pages, and they stay small" {
  var pages = PageTable.new()
  pages.map_range(0x100_0000_0000, tib_pages, 0)
  pages.map_range(0x200_0000_0000, tib_pages, 0x100_0000_0000)
  expect pages.move_range(0x100_0000_0000, 1 << 29, tib_start) == 1 << 29
  expect pages.list_range(0, all_pages) == [extent(tib_start, 0, 1 << 29)]
  expect pages.arena_bytes() < 1_000_000
  for n in 0..u64(1 << 10) { expect pages.walk_length(tib_start + (n << 31)) <= 10 }
}

test "a large range stays small when it moves, though guard pages cut it into short extents" {
  stride: u64 = each(16, 64)
  var pages = one_range(1 << 40, 1 << 16)
  for n in 1..(1 << 16) / stride { _ = pages.unmap((1 << 40) + n * stride * 4096) }
  holes = (1 << 16) - pages.page_count
  expect pages.arena_bytes() <= 2000 * holes
  expect pages.move_range(1 << 40, 1 << 16, 1 << 50) == pages.page_count
  expect pages.arena_bytes() <= 2000 * holes
}

test "a range with a hole every few pages moves just as it would by hand" {
  var pages = one_range(1 << 40, 4096)
  for n in 1..u64(512) { _ = pages.unmap((1 << 40) + n * 8 * 4096) }
  expect_to_move_as_by_hand(edit pages, 1 << 40, 4096, (1 << 40) + 4096)
}

// Free blocks are compared too, so a move can't have built anything more along the way.
fn expect_to_move_as_by_hand(edit pages: PageTable, start: u64, count: u64, new_start: u64) {
  var by_hand = copy pages
  for piece in by_hand.unmap_range(start, count) {
    by_hand.map_range(new_start + (piece.page - start), piece.count, piece.frame)
  }

  _ = pages.move_range(start, count, new_start)
  expect is_laid_out_as(pages, by_hand)
}

test "any move does just the resizing that one by hand would" (seed: u64) {
  var rng = random.new(seed)
  count = u64(rng.between(1, 1 << rng.between(6, 10)))
  var pages = one_range(tib_start, count)
  stride = u64(rng.between(2, 80))
  replace_chance = [0.0, 0.5, 1.0][rng.below(3)]
  for n in 1..=(count - 1) / stride {
    _ = pages.unmap(tib_start + n * stride * 4096)
    if rng.chance(replace_chance) { pages.map(tib_start + n * stride * 4096, 0) }
  }

  for number in numbers_below(2 * Int(count)) { pages.map(number * 4096, 0) }
  hole = u64(rng.below(Int(count))) * 4096
  _ = pages.unmap_range(hole, count)
  new_start = [hole, tib_start + 4096, 1 << 50][rng.below(3)]
  expect_to_move_as_by_hand(edit pages, tib_start, count, new_start)
}

test "a few pages of a large range can move into a list without splitting it" {
  var pages = PageTable.new()
  for number in numbers_below(4096) { pages.map(number * 4096, 0) }
  _ = pages.unmap_range(1000 * 4096, 64)
  pages.map_range(tib_start, tib_pages, 0)
  expect pages.move_range(tib_start, 64, 1000 * 4096) == 64
  expect audited(pages).lists.map(((_, fill)) => fill.occupied) == [4096]
}

test "range calls and single ones agree with the model" (
  seed: u64,
  frames: Frames,
  allowance: Allowance,
) {
  var rng = random.new(seed), twins = Twins { frames, pages: allowance.table() }
  reach = rng.between(3, 12)
  places = List.filled_by(2, _ => Neighborhood.all[rng.below(4)])
  for _ in 0..60 {
    (start, count) = places[rng.below(2)].any_range(reach, edit rng)
    twins.call(Call.all[rng.below(Call.all.size)], start, count)
    twins.compare_pages()
  }

  twins.call(:list_range, 0, all_pages)
  twins.compare_repacked()
  (middle, _) = places[0].any_range(reach, edit rng)
  for start in [middle, 0] {
    twins.unmap_range(start, all_pages - start / 4096)
    twins.compare_pages()
  }
}

test "moves among other calls agree with the model" (
  seed: u64,
  frames: Frames,
  allowance: Allowance,
) {
  var rng = random.new(seed), twins = Twins { frames, pages: allowance.table() }
  reach = rng.between(3, 10)
  places = List.filled_by(2, _ => Neighborhood.all[rng.below(4)])
  for _ in 0..30 {
    (first, size) = places[rng.below(2)].any_range(reach, edit rng)
    twins.call(Call.all[rng.below(Call.all.size)], first, size)

    (start, count) = places[rng.below(2)].any_range(reach, edit rng)
    (elsewhere, _) = places[rng.below(2)].any_range(reach, edit rng)
    nearby = start +% u64(rng.between(-4, 4) + (1 << 52)) *% 4096
    twins.move_range(start, count, if rng.chance(0.5) { nearby } else { elsewhere })
    twins.compare_pages()
  }

  twins.compare_repacked()
}

test "ranges of every size agree with their model, stay small, and make half-full nodes" (
  seed: u64,
) {
  var rng = random.new(seed), pages = PageTable.new(), model = Ranges {}, before = audit.Totals {}
  for call in 1..=50 {
    (first, end) = model.any_range(edit rng)
    there = model.between(first, end)
    wanted = extent(first * 4096, if rng.chance(0.7) { first * 4096 } else { 0 }, end - first)
    if rng.chance(0.3) {
      expect pages.unmap_range(wanted.page, wanted.count) == there
      model.replace(first, end, [])
    } else if there.first() is some(lowest) {
      expect try_to_map(edit pages, wanted) == Refusal.already_mapped(lowest.page)
    } else {
      pages.map_range(wanted.page, wanted.count, wanted.frame)
      model.replace(first, end, [wanted])
    }

    model.compare(pages)
    expect_new_parts_half_full(pages, edit before)
    expect pages.arena_bytes() <= 32_000 * call
  }
}

test "moves of every size agree with their model, stay small, and make half-full nodes" (
  seed: u64,
) {
  var rng = random.new(seed), pages = PageTable.new(), model = Ranges {}, before = audit.Totals {}
  for turn in 1..=25 {
    (low, high) = model.any_range(edit rng)
    _ = pages.unmap_range(low * 4096, high - low)
    is_a_hole = rng.chance(0.3)
    if not is_a_hole { pages.map_range(low * 4096, high - low, 0) }
    model.replace(low, high, if is_a_hole { [] } else { [extent(low * 4096, 0, high - low)] })
    expect_new_parts_half_full(pages, edit before)

    (first, end) = model.any_range(edit rng)
    new_first = min(model.any_range(edit rng).0, all_pages - (end - first))
    expect try_to_move(edit pages, first * 4096, end - first, new_first * 4096)
      == model.move(first, end, new_first)
    model.compare(pages)
    expect_new_parts_half_full(pages, edit before)
    expect pages.arena_bytes() <= 32_000 * 2 * turn
  }
}

// Expects every rule on the tree's structure, and returns what it holds.
pub fn audited(pages: PageTable) -> audit.Totals { audit.check(pages.arena, pages.root) }

// Whether two tables are alike in every cell, even the free ones.
pub fn is_laid_out_as(pages: PageTable, other: PageTable) -> Bool {
  pages.arena == other.arena and pages.root == other.root and pages.page_count == other.page_count
}

pub fn root_slots(pages: PageTable) -> Int { audit.slots(pages.root) }

pub fn root_child(pages: PageTable, slot: Int) -> Entry {
  node.child(pages.arena, pages.root, slot)
}

pub fn root_cooldown(pages: PageTable) -> Int { node.wait_of(pages.arena, pages.root).cooldown }

// Returns the cooldown of the last node on a mapped page's walk.
pub fn cooldown_above(pages: PageTable, page: u64) -> Int {
  spot = tree.walk(pages.arena, pages.root, page, pages.model) else panic("the page is mapped")
  node.wait_of(pages.arena, spot.parent).cooldown
}

// Returns how many runs a range call has to go through, among pages that are all mapped.
pub fn runs_in(pages: PageTable, first: Int, end: Int) -> Int {
  var runs = 0, at = first
  while search.first_run(pages.arena, pages.root, at, end, pages.model, proof_only(everywhere()))
      is some(run) {
    runs += 1
    at = min(run.end_number(), end)
  }

  runs
}

pub fn repack_now(edit pages: PageTable) {
  pages.root = repack.repack(edit pages.arena, pages.root, pages.page_count, pages.model)
}

pub fn set_allowance(edit pages: PageTable, allowance: Int) { pages.arena.allowance = allowance }

// Expects each node or list that's new since an earlier audit to be at least half full.
pub fn expect_new_parts_half_full(pages: PageTable, edit before: audit.Totals) {
  after = audited(pages)
  for key, fill in after.nodes { expect before.nodes.has(key) or fill.is_half_full() }
  for (list, fill) in after.lists {
    expect fill.is_half_full() or before.lists.any(((earlier, _)) => is_same_list(earlier, list))
  }

  before = after
}

// A list may have moved or been stretched, and still be the same one.
fn is_same_list(earlier: Entry, later: Entry) -> Bool {
  earlier.slot_count() == later.slot_count() and later.offset_of(earlier.start()) is not none
}
