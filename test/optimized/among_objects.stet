// Limits the space, the walks and the time that a range of 1 TiB takes among 200,000 small objects.
import pagetable { PageTable, page_size }
import random { Rng }
import ../support/large_ranges { cut_at_random, map, move_away_and_back, remap }
import ../support/limits { check_space, within_time }
import ../support/places { all_pages, tib }

fn main() {
  // The objects are all over the address space, or in the 256 or 4 TiB around the range.
  for page_bits in [52, 36, 30] {
    for is_range_first in [true, false] { live_among_objects(page_bits, is_range_first) }
  }
}

fn live_among_objects(page_bits: Int, is_range_first: Bool) {
  var pages = PageTable.new(), rng = random.new(2)
  if is_range_first { map(edit pages, tib) }
  for _ in 0..200_000 { add_object(edit pages, page_bits, edit rng) }
  if not is_range_first { map(edit pages, tib) }
  check_space(pages, 32_000_000)

  within_time("remapping among objects", 10s, () => remap(edit pages, tib))
  within_time("finding gaps", 10s, () => {
    for _ in 0..100_000 {
      start = any_page(page_bits, edit rng)
      gap = pages.find_gap(start, all_pages - start / page_size, 16) else panic("there's no gap")
      if not pages.list_range(gap, 16).is_empty() { panic("a gap holds a mapped page") }
    }
  })

  cut_at_random(edit pages, 1, edit rng)
  move_away_and_back(edit pages)
  keep_the_lowest_ten(edit pages)
}

fn any_page(page_bits: Int, edit rng: Rng) -> u64 {
  first = max(Int(tib.page / page_size) - (1 << (page_bits - 1)), 0)
  u64(first + rng.below((1 << page_bits) - 16)) * page_size
}

fn add_object(edit pages: PageTable, page_bits: Int, edit rng: Rng) {
  loop {
    start = any_page(page_bits, edit rng)
    count = u64(rng.between(1, 8))
    is_in_range = tib.page - count * page_size < start < tib.page + tib.count * page_size
    if not is_in_range and pages.list_range(start, count).is_empty() {
      return pages.map_range(start, count, any_page(52, edit rng))
    }
  }
}

fn keep_the_lowest_ten(edit pages: PageTable) {
  kept = pages.list_range(0, all_pages)[..10]
    .flat_map(extent => {
      List.filled_by(Int(min(extent.count, 10)), n => extent.page + u64(n) * page_size)
    })[..10]

  frames = kept.map(page => pages.translate(page))
  above = kept[9] + page_size
  _ = pages.unmap_range(above, all_pages - above / page_size)
  if pages.page_count != 10 or kept.map(page => pages.translate(page)) != frames {
    panic("the lowest pages weren't kept as they were")
  }

  check_space(pages, 1280)
}
