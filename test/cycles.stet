// Limits the time of a few pages that come and go, in tables that also hold large ranges.
import pagetable { PageTable, page_size }
import random { Rng }

const start: u64 = 0x7f12_3456_7000
const call_count = 300_000
const time_limit = 5s

fn main() {
  for pages in [guarded_range(), row_of_ranges()] {
    var rng = random.new(1)
    check_cycles(pages, () => [1 << 58, 1 << 59, 5 << 57])
    check_cycles(pages, () => List.filled_by(3, _ => far_page(edit rng)))
  }
}

fn guarded_range() -> PageTable {
  var pages = PageTable.new()
  pages.map_range(start, 1 << 28, 0)
  for n in 1..=100 { _ = pages.unmap(page_at(n * 2_500_000)) }
  if pages.page_count != (1 << 28) - 100 { panic("the range has the wrong number of pages") }
  pages
}

fn row_of_ranges() -> PageTable {
  var pages = PageTable.new()
  for n in 0..100 { pages.map_range(page_at(n * ((1 << 20) + 1)), 1 << 20, 0) }
  pages
}

fn page_at(number: Int) -> u64 { start + u64(number) * page_size }

fn far_page(edit rng: Rng) -> u64 { u64(rng.between(1 << 40, (1 << 52) - 1)) * page_size }

// Each round maps some pages, and unmaps them in the same order.
fn check_cycles(take pages: PageTable, next_round: fn() -> List<u64>) {
  page_count = pages.page_count
  began = Clock.monotonic()
  var calls = 0
  while calls < call_count {
    round = next_round()
    for page in round { pages.map(page, 0) }
    for page in round { _ = pages.unmap(page) }
    calls += 2 * round.size
    if Clock.monotonic() - began > time_limit { panic("the table is spending its time resizing") }
  }

  if pages.page_count != page_count { panic("the table gained or lost pages") }
}
