// The arena's bound, and its shrinking as pages leave.
import random
import ../pagetable { PageTable, audited }
import ../test/support/places { last_page, tib_pages, tib_start }
import ../tree/audit
import ./models/twins { Twins }
import ./numbers { numbers_below, spread_out }
import ./tables { one_range }

test "the arena shrinks as pages leave, however its free blocks are scattered" {
  var pages = PageTable.new(), rng = random.new(1)
  addresses = List.filled_by(2000, _ => rng.next() & last_page)
  for page in addresses { pages.map(page, 0) }
  for page in addresses {
    _ = pages.unmap(page)
    expect pages.arena_bytes() <= 128 * pages.page_count
  }

  expect pages.arena_bytes() == 0
}

test "the arena shrinks as pages leave from beside a large range" {
  var pages = one_range(tib_start, tib_pages), rng = random.new(1)
  crowd = Set.of(List.filled_by(20_000, _ => tib_start - u64(rng.between(1, 1 << 22)) * 4096))
  for page in crowd { pages.map(page, 0) }
  expect pages.arena_bytes() > 500_000
  for page in crowd { _ = pages.unmap(page) }
  expect pages.arena_bytes() < 100_000
}

// Each object is a list of high frames that's thinned out to just over a quarter, and they're
// spread so that every node above them is only half full.
test "the emptiest lists under the emptiest nodes stay within the bound" {
  var twins = Twins { frames: :scattered }
  slots = each(4, 8, 16, 64)
  starts = List.filled_by(32, n => spread_out(n) << 20)
  for start in starts {
    for number in numbers_below(slots) { twins.map(start + number * 4096) }
  }

  for start in starts {
    for number in 1..slots - slots / 4 { twins.unmap(start + u64(number) * 4096) }
  }

  lists = audited(twins.pages).lists
  expect lists.count(((_, fill)) => fill == audit.Fill { occupied: slots / 4 + 1, slots }) == 32
  for start in starts {
    twins.compare_repacked()
    twins.unmap(start)
  }
}
