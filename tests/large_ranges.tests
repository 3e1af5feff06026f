// How ranges of over 64 pages are stored, and that they stay small.
import random
import ../pagetable { PageTable, audited, root_slots, runs_in, set_allowance }
import ../test/support/order { Order }
import ../test/support/places { address_of, all_pages, last_page, tib_pages, tib_start }
import ./models/answers { extent }
import ./numbers { in_order, numbers_below }
import ./tables { Allowance, mapping, one_range }

test "a range of 1 TiB stays small when a page is cut out of it" {
  var pages = one_range(tib_start, tib_pages)
  expect pages.page_count == 1 << 28 and pages.arena_bytes() < 10_000
  expect pages.unmap(0x7f92_3456_7000) == 0x80_0000_1000
  expect pages.arena_bytes() < 10_000
  both = [
    extent(tib_start, 0x1000, 1 << 27),
    extent(0x7f92_3456_8000, 0x80_0000_2000, (1 << 27) - 1),
  ]
  expect pages.list_range(0, all_pages) == both
  expect pages.find_gap(tib_start, tib_pages, 1) == 0x7f92_3456_7000
  expect pages.unmap_range(0, all_pages) == both
  expect pages.page_count == 0 and pages.arena_bytes() == 0
}

test "a large range by itself takes a slot for each 8 GiB" {
  chunks: u64 = each(2, 8, 128)
  expect root_slots(one_range(1 << 40, chunks << 21)) == chunks
}

test "a large range may end at the top of both address spaces" {
  count = each(65, (1 << 22) + 1, tib_pages)
  start = 0 -% count * 4096
  var pages = PageTable.new()
  pages.map_range(start, count, start)
  expect pages.translate(u64.max_value()) == u64.max_value() and pages.translate(start - 1) is none
  expect pages.list_range(0, all_pages) == [extent(start, start, count)]
}

test "a large range doesn't become a list, however much allowance there is" {
  var pages = one_range(tib_start, 1 << 19)
  set_allowance(edit pages, 1 << 40)
  pages.map(tib_start - 4096, each(0, last_page))
  pages.map(tib_start + (4096 << 19), each(0x1000 + (4096 << 19), last_page))
  _ = pages.unmap(tib_start + 4096 * 12_345)
  expect pages.arena_bytes() < 10_000
}

test "a large range doesn't take a slot for each page in a hole among dense ones" {
  var pages = mapping(numbers_below(4096))
  _ = pages.unmap_range(1001 * 4096, 2000)
  pages.map_range(1001 * 4096, 2000, 0x5000)
  expect root_slots(pages) <= 256
  expect audited(pages).pages == 4096
  expect pages.list_range(1000 * 4096, 2002)
    == [extent(1000 * 4096, 0, 1), extent(1001 * 4096, 0x5000, 2000), extent(3001 * 4096, 0, 1)]
}

test "a large range takes few runs, whatever is mapped around it, before or after" (seed: u64) {
  // The heap stops just past a power of two, so its node is half empty, and has long to wait.
  var rng = random.new(seed), pages = Allowance.all[rng.below(2)].table()
  stride = rng.between(1, 1 << rng.below(15))
  base = 1 << 30
  size = (1 << (4000 * stride).bit_width()) / stride + rng.between(1, 40)
  is_rising = rng.chance(0.5)
  for n in 0..size {
    pages.map(address_of(if is_rising { base + n * stride } else { base - 1 - n * stride }), 0)
  }

  count = rng.between(65, 2 * size * stride)
  distance = size * stride + rng.below(1 << rng.below(12))
  first = if is_rising { base + distance } else { base - distance - count }
  pages.map_range(address_of(first), u64(count), 0)

  // A node gives a range at most some 128 slots, and there are only a few at each of its ends.
  expect runs_in(pages, first, first + count) <= 400
  for n in 0..rng.below(2000) {
    number = if is_rising { first + count + n * stride } else { first - 1 - n * stride }
    pages.map(address_of(number), 0)
  }

  expect runs_in(pages, first, first + count) <= 400
  expect pages.list_range(address_of(first), u64(count))
    == [extent(address_of(first), 0, u64(count))]
  expect audited(pages).pages == pages.page_count
}

test "a large range is one run again once its guard pages are put back" {
  var pages = one_range(1 << 33, (1 << 21) - 5), rng = random.new(1)
  guard_count: u64 = each(1, 5, 100)
  offsets = in_order(
    Order.shuffled,
    List.filled_by(each(1, 300), n => u64(n * 6000 + rng.below(5000)) * 4096),
  )
  for offset in offsets { _ = pages.unmap_range((1 << 33) + offset, guard_count) }
  for offset in offsets {
    pages.map_range((1 << 33) + offset, guard_count, 0x1000 + offset)
  }

  expect pages.root == one_range(1 << 33, (1 << 21) - 5).root
}

test "a large range is one run again once its neighbors have gone" {
  var pages = one_range(1 << 32, 1 << 19), rng = random.new(1)
  neighbors = Set.of(
    List.filled_by(each(1, 2000), _ => u64((3 << 19) + rng.below(1 << rng.below(20))) * 4096)
  )
  for page in neighbors { pages.map(page, 0) }
  for page in neighbors { _ = pages.unmap(page) }
  expect pages.root == one_range(1 << 32, 1 << 19).root
}
