// Limits the time and the space that moves take, through the built package.
import pagetable { Extent, PageTable, page_size }
import ./support/large_ranges { move_whole }
import ./support/limits { check_space, within_time }
import ./support/places { all_pages, heap_start, tib }

fn main() {
  for page_stride in [1, 16] { move_single_pages(u64(page_stride)) }
  move_into_a_heap()
  move_after_copy_on_write()
  refuse_moves_over_a_heap()
}

// No two of the pages make an extent, which gives a move the most to do.
fn move_single_pages(page_stride: u64) {
  var pages = PageTable.new()
  for n in 0..u64(50_000) { pages.map(n * page_stride * page_size, 0) }
  race_a_move_by_hand(pages, 0, 50_000 * page_stride, tib.page)
}

fn move_into_a_heap() {
  var pages = PageTable.new()
  for n in 0..u64(4_000_000) { pages.map(heap_start + n * page_size, n * 8192) }
  hole: u64 = 0x100_0100_0000
  _ = pages.unmap_range(hole, 66)
  pages.map_range(0x7f00_0000_0000, 66, 0x10_0000_0000)
  _ = pages.unmap(0x7f00_0002_1000)

  var best = 1h
  for _ in 0..3 {
    var moved = copy pages
    start = Clock.monotonic()
    if moved.move_range(0x7f00_0000_0000, 66, hole) != 65 { panic("a move miscounted its pages") }
    best = min(best, Clock.monotonic() - start)
    check_space(moved, 20_000_000)
    halves = [
      Extent { page: hole, frame: 0x10_0000_0000, count: 33 },
      Extent { page: 0x100_0102_2000, frame: 0x10_0002_2000, count: 32 },
    ]
    if moved.list_range(hole, 66) != halves { panic("the range changed as it moved") }
  }

  if best > 10ms { panic("moving into a heap took {best}") }
}

fn move_after_copy_on_write() {
  var pages = PageTable.new()
  count: u64 = 1 << 18
  pages.map_range(tib.page, count, 0)
  for n in 0..u64(8192) {
    page = tib.page + 32 * n * page_size
    _ = pages.unmap(page)
    pages.map(page, heap_start + n * page_size)
  }

  for n in 0..u64(100) {
    start = tib.page + n * page_size
    if n % 33 == 0 { race_a_move_by_hand(pages, start, count, start + page_size) }
    move_whole(edit pages, start, count, start + page_size)
  }

  listed = pages.list_range(0, all_pages)
  lowest = [
    Extent { page: 0x7f12_345c_b000, frame: heap_start, count: 1 },
    Extent { page: 0x7f12_345c_c000, frame: 0x1000, count: 31 },
  ]
  if listed.size != 16_384 or listed[..2] != lowest { panic("the range changed as it moved") }
}

// Each way keeps its best time, since the machine may be busy.
fn race_a_move_by_hand(pages: PageTable, start: u64, count: u64, new_start: u64) {
  var by_hand = 1h, by_move = 1h
  for _ in 0..7 {
    var first = copy pages, second = copy pages
    began = Clock.monotonic()
    for extent in first.unmap_range(start, count) {
      first.map_range(new_start + (extent.page - start), extent.count, extent.frame)
    }

    middle = Clock.monotonic()
    _ = second.move_range(start, count, new_start)
    by_move = min(by_move, Clock.monotonic() - middle)
    by_hand = min(by_hand, middle - began)
    if first.list_range(0, all_pages) != second.list_range(0, all_pages) {
      panic("a move differs from one by hand")
    }
  }

  if by_move > by_hand * 2 { panic("a move took {by_move}, and by hand {by_hand}") }
}

// The heap would lie under the hole between two pages. Their move is refused at its first page, and
// has no need to go through the rest. Nor has a move of the heap onto them.
fn refuse_moves_over_a_heap() {
  var pages = PageTable.new()
  count: u64 = 1 << 20
  for n in 1..count - 1 { pages.map(n * page_size, 0) }
  for n in [0, count - 1] { pages.map(tib.page + n * page_size, 0) }
  within_time("refusing moves", 5s, () => {
    for _ in 0..10_000 {
      check_refused(edit pages, tib.page, count, 0, in_the_way: page_size)
      check_refused(edit pages, 0, count, tib.page, in_the_way: tib.page)
    }
  })

  if pages.list_range(0, count).size != count - 2 { panic("the heap changed") }
}

fn check_refused(edit pages: PageTable, start: u64, count: u64, new_start: u64, in_the_way: u64) {
  _ = pages.move_range(start, count, new_start) catch refusal {
    if refusal != :already_mapped(in_the_way) { panic("a move was refused because {refusal}") }
    return
  }

  panic("a move wasn't refused")
}
