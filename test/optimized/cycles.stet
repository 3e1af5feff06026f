// Limits the time of a few pages that come and go, in tables that also hold large ranges.
import pagetable { PageTable, page_size }
import random { Rng }
import ../support/places { tib_pages, tib_start }

const time_per_call = 16us

fn main() {
  var rng = random.new(1)
  for pages in [guarded_range(), row_of_ranges()] {
    check_cycles(pages, 300_000, () => [1 << 58, 1 << 59, 5 << 57])
    check_cycles(pages, 300_000, () => List.filled_by(3, _ => far_page(edit rng)))
  }

  for _ in 0..300 { try_any_ranges(edit rng) }
}

// The pages are at every distance, since those that are only a few times the ranges' size away
// resize the nodes that hold them.
fn try_any_ranges(edit rng: Rng) {
  var pages = PageTable.new()
  range_count = rng.between(1, 1 << rng.below(9))
  size = rng.between(65, 1 << rng.between(7, 28))
  step = size + rng.below(1 << rng.below(30))
  for n in 0..range_count {
    pages.map_range(page_at(n * step), u64(size), page_at(n * size))
  }

  for _ in 0..rng.below(1 << rng.below(11)) {
    _ = pages.unmap(page_at(rng.below(range_count) * step + rng.below(size)))
  }

  end = range_count * step
  for _ in 0..4 {
    reach = 1 << min(end.bit_width() + rng.below(1 << rng.below(6)), 51)
    count = rng.between(1, 2 << rng.below(6))
    round = Set.of(List.filled_by(count, _ => page_at(end + size + rng.below(reach))))
    check_cycles(pages, 10_000, () => round.keys())
  }
}

fn guarded_range() -> PageTable {
  var pages = PageTable.new()
  pages.map_range(tib_start, tib_pages, 0)
  for n in 1..=100 { _ = pages.unmap(page_at(n * 2_500_000)) }
  if pages.page_count != tib_pages - 100 { panic("the range has the wrong number of pages") }
  pages
}

fn row_of_ranges() -> PageTable {
  var pages = PageTable.new()
  for n in 0..100 { pages.map_range(page_at(n * ((1 << 20) + 1)), 1 << 20, 0) }
  pages
}

fn page_at(number: Int) -> u64 { tib_start + u64(number) * page_size }

fn far_page(edit rng: Rng) -> u64 { u64(rng.between(1 << 40, (1 << 52) - 1)) * page_size }

// It has three tries, since the machine may be busy.
fn check_cycles(pages: PageTable, call_count: Int, next_round: fn() -> List<u64>) {
  for _ in 0..3 {
    if cycles_in_time(copy pages, call_count, next_round) { return }
  }

  panic("the table is spending its time resizing")
}

// Each round maps some pages, and unmaps them in the same order.
fn cycles_in_time(take pages: PageTable, call_count: Int, next_round: fn() -> List<u64>) -> Bool {
  page_count = pages.page_count
  deadline = Clock.monotonic() + time_per_call * call_count
  var calls = 0
  while calls < call_count {
    round = next_round()
    for page in round { pages.map(page, 0) }
    for page in round { _ = pages.unmap(page) }
    calls += 2 * round.size
    if Clock.monotonic() > deadline { return false }
  }

  if pages.page_count != page_count { panic("the table gained or lost pages") }
  true
}
