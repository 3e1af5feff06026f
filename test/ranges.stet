// Limits the space, the walks and the time that large ranges take, through the built package.
import pagetable { Extent, PageTable, page_size }
import random
import ./support/large_ranges {
  check_range, cut_at_random, map, move_away_and_back, move_whole, remap,
}
import ./support/limits { check_space, within_time }
import ./support/places { all_pages, heap_start, tib }

fn main() {
  for guard_count in [1, 3] {
    within_time("cutting guard pages", 1s, () => cut_guard_pages(u64(guard_count)))
  }

  for frame_stride in [1, 2] { live_in_a_heap(u64(frame_stride)) }
  for page_stride in [1, 8] { search_a_hole(u64(page_stride)) }
  read_after_a_heap(4_200_000, 1, 500_000, gap: 0x104_7b76_0000)
  read_after_a_heap(1_050_000, 3, 200_000, gap: 0x103_31df_0000)
  move_two_tib()
  move_with_guard_pages()
}

fn cut_guard_pages(guard_count: u64) {
  var pages = PageTable.new(), rng = random.new(1)
  map(edit pages, tib)
  check_space(pages, 1_000_000)
  if pages.unmap(0x7f92_3456_7000) != 0x80_0000_1000 { panic("the range lost a page") }
  check_space(pages, 1_000_000)
  cut_at_random(edit pages, guard_count, edit rng)
  _ = pages.unmap_range(0, all_pages)
  if pages.page_count != 0 { panic("some pages are left") }
  check_space(pages, 0)
}

// The range takes the place of half of a heap that was mapped page by page. A stride of 1 makes the
// heap a run, and any other makes it a list.
fn live_in_a_heap(frame_stride: u64) {
  var pages = PageTable.new()
  for n in 0..u64(1 << 20) {
    pages.map(tib.page + n * page_size, n * frame_stride * page_size)
  }

  middle = Extent { page: tib.page + 250_001 * page_size, frame: 0, count: 1 << 19 }
  _ = pages.unmap_range(middle.page, middle.count)
  map(edit pages, middle)
  within_time("remapping in a heap", 10s, () => remap(edit pages, middle))
}

// A stride of 1 makes a list, and 8 makes a node. The hole is too small for either to narrow.
fn search_a_hole(page_stride: u64) {
  var pages = PageTable.new()
  step = page_stride * page_size
  for n in 0..u64(1 << 21) { pages.map(n * step, 0) }
  for n in u64(500_001)..1_500_001 { _ = pages.unmap(n * step) }

  start = 500_001 * step
  count = 1_000_000 * page_stride
  within_time("searching a hole", 5s, () => {
    for _ in 0..10_000 {
      if pages.find_gap(start, count, count) != start { panic("the hole wasn't found") }
      pages.map(start, 0)
      if pages.unmap_range(start, count).size != 1 { panic("the hole wasn't empty") }
    }
  })
}

// The range starts where the heap ends, in the empty half of a node that has just widened.
fn read_after_a_heap(heap_count: u64, page_stride: u64, count: u64, gap: u64) {
  var pages = PageTable.new()
  step = page_stride * page_size
  for n in 0..heap_count { pages.map(heap_start + n * step, n * page_size) }
  range = Extent { page: heap_start + heap_count * step, frame: heap_start, count }
  map(edit pages, range)
  within_time("reading a range after a heap", 1s, () => {
    for _ in 0..10_000 {
      if pages.find_gap(range.page, 1 << 28, 16) != gap { panic("the gap wasn't found") }
      if pages.list_range(range.page, count) != [range] { panic("the range wasn't whole") }
    }
  })
}

fn move_two_tib() {
  var pages = PageTable.new()
  pages.map_range(0x100_0000_0000, 1 << 28, 0)
  pages.map_range(0x200_0000_0000, 1 << 28, 0x100_0000_0000)
  move_whole(edit pages, 0x100_0000_0000, 1 << 29, tib.page)
  within_time("moving up a page at a time", 10s, () => {
    for n in 0..u64(1000) {
      move_whole(edit pages, tib.page + n * page_size, 1 << 29, tib.page + (n + 1) * page_size)
      check_space(pages, 1_000_000)
    }
  })

  moved = Extent { page: 0x7f12_3494_f000, frame: 0, count: 1 << 29 }
  if pages.list_range(0, all_pages) != [moved] { panic("the range wasn't whole") }
  check_range(pages, moved)
}

fn move_with_guard_pages() {
  var pages = PageTable.new(), rng = random.new(3)
  map(edit pages, tib)
  cut_at_random(edit pages, 1, edit rng)
  move_away_and_back(edit pages)
  check_space(pages, 2_000_000)
}
