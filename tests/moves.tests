// What moves answer, and the tables that they leave.
import random
import ../pagetable { PageTable, audited, expect_new_parts_half_full, is_laid_out_as }
import ../test/support/places { all_pages, last_page, tib_pages, tib_start }
import ../tree/audit
import ./models/answers { extent, try_to_move }
import ./models/ranges { Ranges }
import ./models/twins { Call, Frames, Twins }
import ./numbers { Neighborhood, numbers_below }
import ./tables { Allowance, five_single_pages, one_range }

test "a moved range keeps its frames, and its old place faults" {
  var pages = PageTable.new()
  pages.map_range(0x10000, 3, 0x50000)
  expect pages.move_range(0x10000, 3, 0x7f00_0000_0000) == 3
  expect pages.translate(0x7f00_0000_2abc) == 0x52abc and pages.page_count == 3
  expect pages.translate(0x10000) is none and pages.translate(0x12abc) is none
}

test "a moved range keeps its holes, and leaves the pages beside it" {
  var pages = PageTable.new()
  for (page, frame) in [(0x1000, 0x8000), (0x2000, 0x9000), (0x3000, 0xa000), (0x5000, 0x20000)] {
    pages.map(u64(page), u64(frame))
  }

  expect pages.move_range(0x2000, 5, 0x40000) == 3
  expect pages.list_range(0, all_pages)
    == [extent(0x1000, 0x8000, 1), extent(0x40000, 0x9000, 2), extent(0x43000, 0x20000, 1)]
}

test "a range may move onto part of itself, to where it is, or with nothing in it" {
  var pages = PageTable.new()
  pages.map_range(0x10000, 4, 0x50000)
  expect pages.move_range(0x10000, 4, 0x11000) == 4
  expect pages.list_range(0, all_pages) == [extent(0x11000, 0x50000, 4)]
  expect pages.move_range(0x11000, 4, 0xf000) == 4
  expect pages.list_range(0, all_pages) == [extent(0xf000, 0x50000, 4)]

  before = copy pages
  expect pages.move_range(0xf000, 4, 0xf000) == 4
  expect pages.move_range(0x80000, 8, 0x90000) == 0
  expect pages.move_range(0x80000, 8, 0xf000) fails :already_mapped(0xf000)
  expect pages.move_range(0xf000, 0, 0x10000) == 0
  expect is_laid_out_as(pages, before)
}

test "a move may join two ranges, or take the middle out of one" {
  var pages = PageTable.new()
  pages.map_range(0x10_0000, 100, 0x50_0000)
  pages.map_range(0x90_0000, 100, 0x56_4000)
  expect pages.move_range(0x90_0000, 100, 0x16_4000) == 100
  expect pages.list_range(0, all_pages) == [extent(0x10_0000, 0x50_0000, 200)]
  expect pages.move_range(0x11_0000, 65, 0x90_0000) == 65
  expect pages.list_range(0, all_pages) == [
    extent(0x10_0000, 0x50_0000, 16),
    extent(0x15_1000, 0x55_1000, 119),
    extent(0x90_0000, 0x51_0000, 65),
  ]
}

test "almost the whole space can move up a page, and back" {
  var pages = PageTable.new()
  pages.map(0, 0x8000)
  pages.map(0xffff_ffff_ffff_e000, 0x9000)
  expect pages.move_range(0, all_pages - 1, 0x1000) == 2
  expect pages.list_range(0, all_pages) == [extent(0x1000, 0x8000, 1), extent(last_page, 0x9000, 1)]
  expect pages.move_range(0, all_pages - 1, 0x1000) fails :already_mapped(0xffff_ffff_ffff_f000)
  expect pages.move_range(0x1000, all_pages - 1, 0) == 2
  expect pages.list_range(0, all_pages)
    == [extent(0, 0x8000, 1), extent(0xffff_ffff_ffff_e000, 0x9000, 1)]
}

test "a move gives the first refusal that applies" {
  var pages = PageTable.new()
  pages.map_range(0x1000, 2, 0x8000)
  before = copy pages
  expect pages.move_range(0x1000, 2, last_page) fails :too_long(0x1000)
  expect pages.move_range(0x2000, 2, last_page) fails :too_long(0x2000)
  expect pages.move_range(last_page, 2, 0) fails :too_long(0xffff_ffff_ffff_f000)
  expect pages.move_range(0, each(all_pages + 1, u64.max_value()), 0) fails :too_long(0)
  expect pages.move_range(0x1001, 0, 0x2002) fails :misaligned(0x1001)
  expect pages.move_range(0x1000, each(0, all_pages), 0x2002) fails :misaligned(0x2002)
  expect pages.move_range(0, all_pages, 0) == 2
  expect is_laid_out_as(pages, before)

  expect pages.move_range(0x1000, 2, 0xffff_ffff_ffff_e000) == 2
  expect pages.translate(u64.max_value()) == 0x9fff
  pages.map(0x1000, 0)
  expect pages.move_range(0x1000, 2, last_page) fails :too_long(0x1000)
}

test "a move that would land on a page that stays is refused, and changes nothing" {
  var pages = five_single_pages()
  before = copy pages
  expect pages.move_range(0x1000, 3, 0x2000) fails :already_mapped(0x4000)
  expect pages.move_range(0x1000, 3, 0x4000) fails :already_mapped(0x4000)
  expect pages.move_range(0x1000, 4, 0x3000) fails :already_mapped(0x6000)
  expect pages.move_range(0x3000, 4, 0x1000) fails :already_mapped(0x1000)
  expect pages.move_range(0x4000, 3, 0) fails :already_mapped(0x1000)
  expect is_laid_out_as(pages, before)
}

// Three pages with a guard in the middle, and another object further on.
fn guarded_region_and_object() -> PageTable {
  var pages = PageTable.new()
  pages.map_range(0x10000, 3, 0x50000)
  _ = pages.unmap(0x11000)
  pages.map(0x21000, 0x90000)
  pages
}

test "a move is refused if a guard page would fall on another object" {
  var pages = guarded_region_and_object()
  before = copy pages
  expect pages.move_range(0x10000, 3, 0x20000) fails :already_mapped(0x21000)
  expect is_laid_out_as(pages, before)
  pages.map(0x22000, 0xa0000)
  expect pages.move_range(0x10000, 3, 0x20000) fails :already_mapped(0x21000)

  for page in [0x21000, 0x22000] { _ = pages.unmap(u64(page)) }
  expect pages.move_range(0x10000, 3, 0x20000) == 2
  expect pages.list_range(0, all_pages)
    == [extent(0x20000, 0x50000, 1), extent(0x22000, 0x52000, 1)]
}

test "a range with nothing mapped needs a free place too, and its own pages are never in the way" {
  var pages = guarded_region_and_object()
  expect pages.move_range(0x80000, 8, 0x20000) fails :already_mapped(0x21000)
  expect pages.move_range(0x80000, 8, 0x19000) == 0
  expect pages.move_range(0x80000, 0, 0x21000) == 0
  expect pages.move_range(0x10000, 3, 0x11000) == 2
  expect pages.list_range(0, all_pages)
    == [extent(0x11000, 0x50000, 1), extent(0x13000, 0x52000, 1), extent(0x21000, 0x90000, 1)]
}

test "a move may take over 2^28 pages, and they stay small" {
  var pages = PageTable.new()
  pages.map_range(0x100_0000_0000, tib_pages, 0)
  pages.map_range(0x200_0000_0000, tib_pages, 0x100_0000_0000)
  expect pages.move_range(0x100_0000_0000, 1 << 29, tib_start) == 1 << 29
  expect pages.list_range(0, all_pages) == [extent(tib_start, 0, 1 << 29)]
  expect pages.arena_bytes() < 1_000_000
  for n in 0..u64(1 << 10) { expect pages.walk_length(tib_start + (n << 31)) <= 10 }
}

test "a large range stays small when it moves, though guard pages cut it into short extents" {
  stride: u64 = each(16, 64)
  var pages = one_range(1 << 40, 1 << 16)
  for n in 1..(1 << 16) / stride { _ = pages.unmap((1 << 40) + n * stride * 4096) }
  holes = (1 << 16) - pages.page_count
  expect pages.arena_bytes() <= 2000 * holes
  expect pages.move_range(1 << 40, 1 << 16, 1 << 50) == pages.page_count
  expect pages.arena_bytes() <= 2000 * holes
}

test "a few pages of a large range can move into a list without splitting it" {
  var pages = PageTable.new()
  for number in numbers_below(4096) { pages.map(number * 4096, 0) }
  _ = pages.unmap_range(1000 * 4096, 64)
  pages.map_range(tib_start, tib_pages, 0)
  expect pages.move_range(tib_start, 64, 1000 * 4096) == 64
  expect audited(pages).lists.map(((_, fill)) => fill.occupied) == [4096]
}

// Free blocks are compared too, so a move can't have built anything more along the way.
fn expect_to_move_as_by_hand(edit pages: PageTable, start: u64, count: u64, new_start: u64) {
  var by_hand = copy pages
  for piece in by_hand.unmap_range(start, count) {
    by_hand.map_range(new_start + (piece.page - start), piece.count, piece.frame)
  }

  _ = pages.move_range(start, count, new_start)
  expect is_laid_out_as(pages, by_hand)
}

test "a range with a hole every few pages moves just as it would by hand" {
  var pages = one_range(1 << 40, 4096)
  for n in 1..u64(512) { _ = pages.unmap((1 << 40) + n * 8 * 4096) }
  expect_to_move_as_by_hand(edit pages, 1 << 40, 4096, (1 << 40) + 4096)
}

test "any move does just the resizing that one by hand would" (seed: u64) {
  var rng = random.new(seed)
  count = u64(rng.between(1, 1 << rng.between(6, 10)))
  var pages = one_range(tib_start, count)
  stride = u64(rng.between(2, 80))
  replace_chance = [0.0, 0.5, 1.0][rng.below(3)]
  for n in 1..=(count - 1) / stride {
    _ = pages.unmap(tib_start + n * stride * 4096)
    if rng.chance(replace_chance) { pages.map(tib_start + n * stride * 4096, 0) }
  }

  for number in numbers_below(2 * Int(count)) { pages.map(number * 4096, 0) }
  hole = u64(rng.below(Int(count))) * 4096
  _ = pages.unmap_range(hole, count)
  new_start = [hole, tib_start + 4096, 1 << 50][rng.below(3)]
  expect_to_move_as_by_hand(edit pages, tib_start, count, new_start)
}

test "moves among other calls agree with the model" (
  seed: u64,
  frames: Frames,
  allowance: Allowance,
) {
  var rng = random.new(seed), twins = Twins { frames, pages: allowance.table() }
  reach = rng.between(3, 10)
  places = List.filled_by(2, _ => Neighborhood.all[rng.below(4)])
  for _ in 0..30 {
    (first, size) = places[rng.below(2)].any_range(reach, edit rng)
    twins.call(Call.all[rng.below(Call.all.size)], first, size)

    (start, count) = places[rng.below(2)].any_range(reach, edit rng)
    (elsewhere, _) = places[rng.below(2)].any_range(reach, edit rng)
    nearby = start +% u64(rng.between(-4, 4) + (1 << 52)) *% 4096
    twins.move_range(start, count, if rng.chance(0.5) { nearby } else { elsewhere })
    twins.compare_pages()
  }

  twins.compare_repacked()
}

test "moves of every size agree with their model, stay small, and make half-full nodes" (
  seed: u64,
) {
  var rng = random.new(seed), pages = PageTable.new(), model = Ranges {}, before = audit.Totals {}
  for turn in 1..=25 {
    (low, high) = model.any_range(edit rng)
    _ = pages.unmap_range(low * 4096, high - low)
    is_a_hole = rng.chance(0.3)
    if not is_a_hole { pages.map_range(low * 4096, high - low, 0) }
    model.replace(low, high, if is_a_hole { [] } else { [extent(low * 4096, 0, high - low)] })
    expect_new_parts_half_full(pages, edit before)

    (first, end) = model.any_range(edit rng)
    new_first = min(model.any_range(edit rng).0, all_pages - (end - first))
    expect try_to_move(edit pages, first * 4096, end - first, new_first * 4096)
      == model.move(first, end, new_first)
    model.compare(pages)
    expect_new_parts_half_full(pages, edit before)
    expect pages.arena_bytes() <= 32_000 * 2 * turn
  }
}
