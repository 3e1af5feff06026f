// What mapping, listing and unmapping ranges, and finding gaps, answer.
import random
import ../pagetable { PageTable, Refusal, expect_new_parts_half_full, is_laid_out_as }
import ../test/support/places { all_pages, last_page }
import ../tree/audit
import ./models/answers { extent, try_to_map }
import ./models/ranges { Ranges }
import ./models/twins { Call, Frames, Twins }
import ./numbers { Neighborhood, numbers_below }
import ./tables { Allowance, five_single_pages, mapping }

test "a range is mapped whole or not at all" {
  var pages = PageTable.new()
  pages.map_range(0x10000, 3, 0x50000)
  expect pages.translate(0x12abc) == 0x52abc
  before = copy pages
  expect pages.map_range(0xe000, each(8, 1 << 28), 0x90000) fails :already_mapped(0x10000)
  expect pages.map_range(0x11000, 8, 0x90000) fails :already_mapped(0x11000)
  expect pages.translate(each(0xe000, 0xffff, 0x13000)) is none
  expect pages.page_count == 3 and is_laid_out_as(pages, before)
}

test "a range map gives the first refusal that applies" {
  var pages = PageTable.new()
  pages.map_range(0xffff_ffff_ffff_e000, 2, 0)
  expect pages.translate(u64.max_value()) == 0x1fff
  before = copy pages

  pages.map_range(0xffff_ffff_ffff_e000, 0, 0)
  expect pages.map_range(0xffff_ffff_ffff_e000, 3, 0) fails :too_long(0xffff_ffff_ffff_e000)
  expect pages.map_range(0, 2, last_page) fails :too_long(0)
  expect pages.map_range(0, each((1 << 28) + 1, u64.max_value()), 0) fails :too_long(0)
  expect pages.map_range(0x1001, each(0, all_pages), 0x2002) fails :misaligned(0x1001)
  expect pages.map_range(0x1000, each(0, all_pages), 0x2002) fails :misaligned(0x2002)
  expect pages.page_count == 2 and is_laid_out_as(pages, before)
}

test "a list has the longest extents within its range, lowest first" {
  pages = five_single_pages()
  expect pages.list_range(0, all_pages)
    == [extent(0x1000, 0x8000, 3), extent(0x4000, 0x20000, 1), extent(0x6000, 0x22000, 1)]
  expect pages.list_range(0x2000, 1) == [extent(0x2000, 0x9000, 1)]
  expect pages.list_range(0x2000, 0) == [] and pages.list_range(0x5000, 1) == []
}

test "an extent doesn't go on past the last frame" {
  var pages = PageTable.new()
  pages.map(0, last_page)
  pages.map(0x1000, 0)
  expect pages.list_range(0, all_pages) == [extent(0, last_page, 1), extent(0x1000, 0, 1)]
}

test "pages may share a frame, and falling frames make no extent" {
  var pages = PageTable.new()
  pages.map(0x1000, 0x5000)
  pages.map(0x2000, 0x5000)
  pages.map(0x3000, 0x4000)
  expect pages.list_range(0, all_pages)
    == [extent(0x1000, 0x5000, 1), extent(0x2000, 0x5000, 1), extent(0x3000, 0x4000, 1)]
  expect pages.map(0x1000, 0x5000) fails :already_mapped(0x1000)
  expect pages.unmap(0x1000) == 0x5000 and pages.translate(0x2abc) == 0x5abc
}

test "an extent's frames may cross 16 TiB, where a list can't be packed" {
  var pages = PageTable.new()
  pages.map(0x10000, 0x7000)
  pages.map_range(0x11000, 4, 0xfff_ffff_e000)
  expect pages.list_range(0, all_pages)
    == [extent(0x10000, 0x7000, 1), extent(0x11000, 0xfff_ffff_e000, 4)]
  expect pages.unmap(0x12000) == 0xfff_ffff_f000
  expect pages.list_range(0, all_pages) == [
    extent(0x10000, 0x7000, 1),
    extent(0x11000, 0xfff_ffff_e000, 1),
    extent(0x13000, 0x1000_0000_0000, 2),
  ]
}

test "a range may reach the top of the address space, but not pass it" {
  var pages = PageTable.new()
  pages.map(last_page, 0)
  expect pages.list_range(last_page, 1) == [extent(last_page, 0, 1)]
  expect pages.list_range(last_page, 2) fails :too_long(0xffff_ffff_ffff_f000)
  expect pages.list_range(0, each(all_pages + 1, u64.max_value())) fails :too_long(0)
  expect pages.list_range(0x1001, each(0, all_pages)) fails :misaligned(0x1001)
}

test "unmapping a range passes over holes, and returns what was there" {
  var pages = five_single_pages()
  expect pages.unmap_range(0x2000, 4) == [extent(0x2000, 0x9000, 2), extent(0x4000, 0x20000, 1)]
  expect pages.page_count == 2 and pages.find_gap(0x1000, 8, 3) == 0x2000
  expect pages.unmap_range(0, all_pages) == [extent(0x1000, 0x8000, 1), extent(0x6000, 0x22000, 1)]
  expect pages.page_count == 0 and pages.arena_bytes() == 0
}

test "a range unmap that's refused, or finds nothing, changes nothing" {
  var pages = five_single_pages()
  before = copy pages
  expect pages.unmap_range(0x1001, each(0, 1, all_pages)) fails :misaligned(0x1001)
  expect pages.unmap_range(0x1000, all_pages) fails :too_long(0x1000)
  expect pages.unmap_range(0x2000, 0) == [] and pages.unmap_range(0x5000, 1) == []
  expect is_laid_out_as(pages, before)
}

test "a gap is the lowest that lies wholly inside its range" {
  pages = five_single_pages()
  expect pages.find_gap(0x1000, 8, 1) == 0x5000 and pages.find_gap(0x1000, 8, 2) == 0x7000
  expect pages.find_gap(0x1000, 8, each(3, 9, u64.max_value())) is none
  expect pages.find_gap(0x1000, each(0, 8), 0) == 0x1000
  expect pages.find_gap(0x1001, 0, 0) fails :misaligned(0x1001)
  expect pages.find_gap(0x1000, all_pages, 0) fails :too_long(0x1000)
}

test "a gap may reach the top of the address space" {
  var pages = PageTable.new()
  expect pages.find_gap(0, all_pages, all_pages) == 0
  pages.map(0, 0)
  expect pages.find_gap(0, all_pages, all_pages - 1) == 0x1000
  pages.map(last_page, 0)
  expect pages.find_gap(0, all_pages, all_pages - 1) is none
  expect pages.find_gap(last_page, 1, 1) is none and pages.find_gap(last_page, 1, 0) == last_page
}

test "the holes in a large range are gaps of just their own size" {
  var pages = PageTable.new()
  start: u64 = 0x100_0000_0000
  pages.map_range(start, 1 << 20, 0)
  _ = pages.unmap(0x100_003e_8000)
  _ = pages.unmap_range(0x100_0138_8000, 3)
  expect pages.find_gap(start, 1 << 20, 1) == 0x100_003e_8000
  expect pages.find_gap(start, 1 << 20, each(2, 3)) == 0x100_0138_8000
  expect pages.find_gap(start, 1 << 20, 4) is none
  expect pages.map_range(0x100_0138_8000, 4, 0) fails :already_mapped(0x100_0138_b000)
}

test "range calls pass over a large hole in a list or a node, but not a page inside it" {
  // The list's ring wraps around at page 8,192.
  var pages = mapping(numbers_below(8000).map(n => n + 5000))
  _ = pages.unmap_range(6001 * 4096, 5000)
  expect pages.find_gap(5000 * 4096, 8000, 5000) == 6001 * 4096
  page: u64 = each(6001, 7167, 7168, 8191, 8192, 9217, 11_000) * 4096
  frame = each(0, last_page)
  pages.map(page, frame)
  expect pages.find_gap(5000 * 4096, 8000, 5000) is none
  expect pages.unmap_range(6001 * 4096, 5000) == [extent(page, frame, 1)]
  expect pages.translate(page) is none
}

test "range calls and single ones agree with the model" (
  seed: u64,
  frames: Frames,
  allowance: Allowance,
) {
  var rng = random.new(seed), twins = Twins { frames, pages: allowance.table() }
  reach = rng.between(3, 12)
  places = List.filled_by(2, _ => Neighborhood.all[rng.below(4)])
  for _ in 0..60 {
    (start, count) = places[rng.below(2)].any_range(reach, edit rng)
    twins.call(Call.all[rng.below(Call.all.size)], start, count)
    twins.compare_pages()
  }

  twins.call(:list_range, 0, all_pages)
  twins.compare_repacked()
  (middle, _) = places[0].any_range(reach, edit rng)
  for start in [middle, 0] {
    twins.unmap_range(start, all_pages - start / 4096)
    twins.compare_pages()
  }
}

test "ranges of every size agree with their model, stay small, and make half-full nodes" (
  seed: u64,
) {
  var rng = random.new(seed), pages = PageTable.new(), model = Ranges {}, before = audit.Totals {}
  for call in 1..=50 {
    (first, end) = model.any_range(edit rng)
    there = model.between(first, end)
    wanted = extent(first * 4096, if rng.chance(0.7) { first * 4096 } else { 0 }, end - first)
    if rng.chance(0.3) {
      expect pages.unmap_range(wanted.page, wanted.count) == there
      model.replace(first, end, [])
    } else if there.first() is some(lowest) {
      expect try_to_map(edit pages, wanted) == Refusal.already_mapped(lowest.page)
    } else {
      pages.map_range(wanted.page, wanted.count, wanted.frame)
      model.replace(first, end, [wanted])
    }

    model.compare(pages)
    expect_new_parts_half_full(pages, edit before)
    expect pages.arena_bytes() <= 32_000 * call
  }
}
