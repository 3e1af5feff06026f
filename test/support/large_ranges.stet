// What the scripts do to large ranges.
import pagetable { Extent, PageTable, page_size }
import random { Rng }
import ./limits { check_space }
import ./places { tib }

pub fn map(edit pages: PageTable, range: Extent) {
  pages.map_range(range.page, range.count, range.frame)
}

pub fn remap(edit pages: PageTable, range: Extent) {
  for _ in 0..10_000 {
    if pages.unmap_range(range.page, range.count) != [range] { panic("the range wasn't whole") }
    map(edit pages, range)
    check_space(pages, 32_000_000)
  }
}

pub fn cut_at_random(edit pages: PageTable, guard_count: u64, edit rng: Rng) {
  for _ in 0..1000 {
    guard = tib.page + u64(rng.below(Int(tib.count - guard_count))) * page_size
    if guard_count == 1 {
      _ = pages.unmap(guard)
    } else {
      _ = pages.unmap_range(guard, guard_count)
    }
  }

  check_range(pages, tib)
}

// Checks what's left of a range that guard pages may have been cut out of.
pub fn check_range(pages: PageTable, range: Extent) {
  check_space(pages, 32_000_000)

  // The deepest nodes are beside the holes.
  var longest = 0
  for extent in pages.list_range(range.page, range.count) {
    for n in [0, extent.count / 2, extent.count - 1] {
      page = extent.page + n * page_size
      if pages.translate(page) != range.frame + (page - range.page) {
        panic("the range lost a page")
      }

      longest = max(longest, pages.walk_length(page))
    }
  }

  if longest > 10 { panic("the range has a walk of {longest}") }
}

pub fn move_away_and_back(edit pages: PageTable) {
  away = pages.find_gap(0x1234_5678_9000_0000, 1 << 50, tib.count) else panic("there's no gap")
  listed = pages.list_range(tib.page, tib.count)
  _ = pages.move_range(tib.page, tib.count, away)
  check_range(pages, Extent { ..tib, page: away })
  _ = pages.move_range(away, tib.count, tib.page)
  check_range(pages, tib)
  if pages.list_range(tib.page, tib.count) != listed { panic("the range changed as it moved") }
}

// Moves a range that has no holes.
pub fn move_whole(edit pages: PageTable, start: u64, count: u64, new_start: u64) {
  if pages.move_range(start, count, new_start) != count { panic("a move miscounted its pages") }
}
