// Limits the space, the walks and the time that large ranges take, through the built package.
import pagetable { Extent, PageTable, page_size }
import random { Rng }
import ./support/limits { check_space, within_time }
import ./support/places { all_pages, heap_start, move_whole, tib }

fn main() {
  for guard_count in [1, 3] {
    within_time("cutting guard pages", 1s, () => cut_guard_pages(u64(guard_count)))
  }

  // The objects are all over the address space, or in the 256 or 4 TiB around the range.
  for page_bits in [52, 36, 30] {
    for is_range_first in [true, false] { live_among_objects(page_bits, is_range_first) }
  }

  for frame_stride in [1, 2] { live_in_a_heap(u64(frame_stride)) }
  for page_stride in [1, 8] { search_a_hole(u64(page_stride)) }
  read_after_a_heap(4_200_000, 1, 500_000, gap: 0x104_7b76_0000)
  read_after_a_heap(1_050_000, 3, 200_000, gap: 0x103_31df_0000)
  move_two_tib()
  move_with_guard_pages()
}

fn cut_guard_pages(guard_count: u64) {
  var pages = PageTable.new(), rng = random.new(1)
  map(edit pages, tib)
  check_space(pages, 1_000_000)
  if pages.unmap(0x7f92_3456_7000) != 0x80_0000_1000 { panic("the range lost a page") }
  check_space(pages, 1_000_000)
  cut_at_random(edit pages, guard_count, edit rng)
  _ = pages.unmap_range(0, all_pages)
  if pages.page_count != 0 { panic("some pages are left") }
  check_space(pages, 0)
}

fn cut_at_random(edit pages: PageTable, guard_count: u64, edit rng: Rng) {
  for _ in 0..1000 {
    guard = tib.page + u64(rng.below(Int(tib.count - guard_count))) * page_size
    if guard_count == 1 {
      _ = pages.unmap(guard)
    } else {
      _ = pages.unmap_range(guard, guard_count)
    }
  }

  check_range(pages, tib)
}

// Checks what's left of a range that guard pages may have been cut out of.
fn check_range(pages: PageTable, range: Extent) {
  check_space(pages, 32_000_000)

  // The deepest nodes are beside the holes.
  var longest = 0
  for extent in pages.list_range(range.page, range.count) {
    for n in [0, extent.count / 2, extent.count - 1] {
      page = extent.page + n * page_size
      if pages.translate(page) != range.frame + (page - range.page) {
        panic("the range lost a page")
      }

      longest = max(longest, pages.walk_length(page))
    }
  }

  if longest > 10 { panic("the range has a walk of {longest}") }
}

fn move_away_and_back(edit pages: PageTable) {
  away = pages.find_gap(0x1234_5678_9000_0000, 1 << 50, tib.count) else panic("there's no gap")
  listed = pages.list_range(tib.page, tib.count)
  _ = pages.move_range(tib.page, tib.count, away)
  check_range(pages, Extent { ..tib, page: away })
  _ = pages.move_range(away, tib.count, tib.page)
  check_range(pages, tib)
  if pages.list_range(tib.page, tib.count) != listed { panic("the range changed as it moved") }
}

fn live_among_objects(page_bits: Int, is_range_first: Bool) {
  var pages = PageTable.new(), rng = random.new(2)
  if is_range_first { map(edit pages, tib) }
  for _ in 0..200_000 { add_object(edit pages, page_bits, edit rng) }
  if not is_range_first { map(edit pages, tib) }
  check_space(pages, 32_000_000)

  within_time("remapping among objects", 10s, () => remap(edit pages, tib))
  within_time("finding gaps", 10s, () => {
    for _ in 0..100_000 {
      start = any_page(page_bits, edit rng)
      gap = pages.find_gap(start, all_pages - start / page_size, 16) else panic("there's no gap")
      if not pages.list_range(gap, 16).is_empty() { panic("a gap holds a mapped page") }
    }
  })

  cut_at_random(edit pages, 1, edit rng)
  move_away_and_back(edit pages)
  keep_the_lowest_ten(edit pages)
}

fn any_page(page_bits: Int, edit rng: Rng) -> u64 {
  first = max(Int(tib.page / page_size) - (1 << (page_bits - 1)), 0)
  u64(first + rng.below((1 << page_bits) - 16)) * page_size
}

fn add_object(edit pages: PageTable, page_bits: Int, edit rng: Rng) {
  loop {
    start = any_page(page_bits, edit rng)
    count = u64(rng.between(1, 8))
    is_in_range = tib.page - count * page_size < start < tib.page + tib.count * page_size
    if not is_in_range and pages.list_range(start, count).is_empty() {
      return pages.map_range(start, count, any_page(52, edit rng))
    }
  }
}

fn keep_the_lowest_ten(edit pages: PageTable) {
  kept = pages.list_range(0, all_pages)[..10]
    .flat_map(extent => {
      List.filled_by(Int(min(extent.count, 10)), n => extent.page + u64(n) * page_size)
    })[..10]

  frames = kept.map(page => pages.translate(page))
  above = kept[9] + page_size
  _ = pages.unmap_range(above, all_pages - above / page_size)
  if pages.page_count != 10 or kept.map(page => pages.translate(page)) != frames {
    panic("the lowest pages weren't kept as they were")
  }

  check_space(pages, 1280)
}

// The range takes the place of half of a heap that was mapped page by page. A stride of 1 makes the
// heap a run, and any other makes it a list.
fn live_in_a_heap(frame_stride: u64) {
  var pages = PageTable.new()
  for n in 0..u64(1 << 20) {
    pages.map(tib.page + n * page_size, n * frame_stride * page_size)
  }

  middle = Extent { page: tib.page + 250_001 * page_size, frame: 0, count: 1 << 19 }
  _ = pages.unmap_range(middle.page, middle.count)
  map(edit pages, middle)
  within_time("remapping in a heap", 10s, () => remap(edit pages, middle))
}

// A stride of 1 makes a list, and 8 makes a node. The hole is too small for either to narrow.
fn search_a_hole(page_stride: u64) {
  var pages = PageTable.new()
  step = page_stride * page_size
  for n in 0..u64(1 << 21) { pages.map(n * step, 0) }
  for n in u64(500_001)..1_500_001 { _ = pages.unmap(n * step) }

  start = 500_001 * step
  count = 1_000_000 * page_stride
  within_time("searching a hole", 5s, () => {
    for _ in 0..10_000 {
      if pages.find_gap(start, count, count) != start { panic("the hole wasn't found") }
      pages.map(start, 0)
      if pages.unmap_range(start, count).size != 1 { panic("the hole wasn't empty") }
    }
  })
}

// The range starts where the heap ends, in the empty half of a node that has just widened.
fn read_after_a_heap(heap_count: u64, page_stride: u64, count: u64, gap: u64) {
  var pages = PageTable.new()
  step = page_stride * page_size
  for n in 0..heap_count { pages.map(heap_start + n * step, n * page_size) }
  range = Extent { page: heap_start + heap_count * step, frame: heap_start, count }
  map(edit pages, range)
  within_time("reading a range after a heap", 1s, () => {
    for _ in 0..10_000 {
      if pages.find_gap(range.page, 1 << 28, 16) != gap { panic("the gap wasn't found") }
      if pages.list_range(range.page, count) != [range] { panic("the range wasn't whole") }
    }
  })
}

fn move_two_tib() {
  var pages = PageTable.new()
  pages.map_range(0x100_0000_0000, 1 << 28, 0)
  pages.map_range(0x200_0000_0000, 1 << 28, 0x100_0000_0000)
  move_whole(edit pages, 0x100_0000_0000, 1 << 29, tib.page)
  within_time("moving up a page at a time", 10s, () => {
    for n in 0..u64(1000) {
      move_whole(edit pages, tib.page + n * page_size, 1 << 29, tib.page + (n + 1) * page_size)
      check_space(pages, 1_000_000)
    }
  })

  moved = Extent { page: 0x7f12_3494_f000, frame: 0, count: 1 << 29 }
  if pages.list_range(0, all_pages) != [moved] { panic("the range wasn't whole") }
  check_range(pages, moved)
}

fn move_with_guard_pages() {
  var pages = PageTable.new(), rng = random.new(3)
  map(edit pages, tib)
  cut_at_random(edit pages, 1, edit rng)
  move_away_and_back(edit pages)
  check_space(pages, 2_000_000)
}

fn remap(edit pages: PageTable, range: Extent) {
  for _ in 0..10_000 {
    if pages.unmap_range(range.page, range.count) != [range] { panic("the range wasn't whole") }
    map(edit pages, range)
    check_space(pages, 32_000_000)
  }
}

fn map(edit pages: PageTable, range: Extent) {
  pages.map_range(range.page, range.count, range.frame)
}
