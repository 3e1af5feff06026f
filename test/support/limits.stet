// The limits on space and time that the scripts check.
import pagetable { PageTable }

// Checks the package's own bound, which is for each mapped page.
pub fn check_bound(pages: PageTable) { check_space(pages, 128 * pages.page_count) }

pub fn check_space(pages: PageTable, limit: Int) {
  if pages.arena_bytes() > limit {
    panic("the arena takes {pages.arena_bytes()} bytes, and not {limit}")
  }
}

pub fn within_time<E>(task: Str, limit: Duration, work: fn() fails E) fails E {
  start = Clock.monotonic()
  work()
  taken = Clock.monotonic() - start
  if taken > limit { panic("{task} took {taken}") }
}
