// Cooldowns, credits and the allowance keep resizing rare (see tree/waiting.stet).
import random
import ../pagetable {
  PageTable, audited, cooldown_above, repack_now, root_child, root_cooldown, root_slots,
}
import ../test/support/places { address_of, tib_pages, tib_start }
import ./models/answers { extent }
import ./numbers { numbers_below }
import ./tables { Allowance, mapping, mapping_in_step, one_range, toggle }

test "a few pages that come and go can't keep a large table resizing" {
  // With them, the root can widen into the dense node. Without them, it has to narrow again.
  var pages = mapping(numbers_below(2048))
  var repacks = 0
  for _ in 0..512 {
    for number in [4096, 6144, 5120] {
      size = pages.arena_bytes()
      pages.map(u64(number) * 4096, 0)
      if pages.arena_bytes() < size { repacks += 1 }
    }

    for number in [5120, 6144, 4096] {
      size = pages.arena_bytes()
      _ = pages.unmap(u64(number) * 4096)
      if pages.arena_bytes() < size { repacks += 1 }
    }
  }

  expect 0 < repacks <= 512 * 6 / (2048 / 8) + 1
}

// Returns a table whose root has 8,192 slots and 512 changes to wait for, less the two it has seen.
fn cooling_crowd() -> PageTable {
  var pages = mapping_in_step(numbers_below(4096).map(n => n * 16))
  repack_now(edit pages)
  for _ in 0..2 { toggle(edit pages, 0) }
  expect root_slots(pages) == 8192 and cooldown_above(pages, 0) == 510
  pages
}

test "a large node isn't rebuilt early, however the nodes above it change" (seed: u64) {
  var rng = random.new(seed), pages = cooling_crowd()
  reach = rng.between(1, 12)
  strays =
    List.filled_by(rng.between(1, 24), _ => u64(rng.between(1, 7)) << (28 + rng.below(reach)))
  for _ in 0..400 {
    toggle(edit pages, strays[rng.below(strays.size)])
    expect cooldown_above(pages, 0) == 510
  }

  expect audited(pages).pages == pages.page_count
}

test "a node widens into a large one beneath it once its changes have paid for that" {
  var pages = cooling_crowd()
  for n in 4096..4096 + 400 { toggle(edit pages, u64(n) << 16) }
  expect pages.walk_length(0) == 2
  for n in 4096 + 400..4096 + 700 { toggle(edit pages, u64(n) << 16) }
  expect pages.walk_length(0) == 1
}

test "a stray page can't keep a large leaf splitting and merging" {
  var pages = mapping_in_step(numbers_below(2048))
  var merges = 0
  for _ in 0..512 {
    for number in [2048, 6144] { pages.map(u64(number) * 4096, u64(number) * 4096) }
    for number in [6144, 2048] { _ = pages.unmap(u64(number) * 4096) }
    if not pages.root.is_node() { merges += 1 }
  }

  // Each map and unmap pays for merging four pages.
  expect 0 < merges <= 4 * (2048 + 512 * 4) / 2048
}

test "a node that narrows for a large range leaves a cooling one beneath it whole" {
  // With the larger slots, no one chunk of the range is enough to narrow the node.
  slot_bits = each(13, 16)
  crowd = (255 << slot_bits) + 100
  var pages = Allowance.used_up.table()
  for n in 0..8000 { pages.map(address_of(crowd + n), 0) }
  for slot in 0..127 { pages.map(address_of(slot << slot_bits), 0) }
  repack_now(edit pages)
  _ = pages.unmap(address_of(126 << slot_bits))
  expect root_slots(pages) == 256 and cooldown_above(pages, address_of(crowd)) == 1000

  // The range ends inside the crowd's node.
  range = extent(address_of(126 << slot_bits), 0x5000, u64(crowd - (126 << slot_bits)))
  pages.map_range(range.page, range.count, range.frame)
  expect root_slots(pages) <= 64 and cooldown_above(pages, address_of(crowd)) == 999
  expect pages.list_range(range.page, range.count) == [range]
  expect audited(pages).pages == pages.page_count
}

test "a large range that comes and goes can't keep the crowds beside it resizing" {
  var pages = one_range(tib_start, tib_pages), rng = random.new(1)
  crowd = Set.of(List.filled_by(4096, _ => tib_start - u64(rng.between(1, 1 << 22)) * 4096))
  for page in crowd { pages.map(page, 0) }

  var walks = 0, resizes = 0
  for _ in 0..40 {
    _ = pages.unmap_range(tib_start, tib_pages)
    pages.map_range(tib_start, tib_pages, 0x1000)
    total = crowd.keys().sum(page => pages.walk_length(page))
    if replace(edit walks, total) != total { resizes += 1 }
  }

  expect resizes <= 4
}

test "far objects neither rebuild a guarded range nor wait for it" {
  var pages = one_range(tib_start, tib_pages), rng = random.new(1)
  for _ in 0..1000 {
    _ = pages.unmap(tib_start + address_of(rng.below(Int(tib_pages))))
  }

  // The range crosses a round address, so most of it is in a node beneath the root.
  range_node = root_child(pages, 1)
  expect range_node.is_node()
  objects = List.filled_by(1000, _ => address_of(rng.between(1 << 40, (1 << 52) - 1)))
  for few in objects.chunks(4) {
    for _ in 0..4 {
      for page in few { toggle(edit pages, page) }
    }
  }

  expect root_child(pages, 1) == range_node
  for page in objects { pages.map(page, 0) }
  expect objects.sum(page => pages.walk_length(page)) < 2 * objects.size
  expect audited(pages).pages == pages.page_count
}

test "far pages can't make a node over guarded ranges lose its cooldown" {
  var pages = PageTable.new()
  for start in [u64(1 << 40), 1 << 44] {
    pages.map_range(start, 1 << 20, 0)
    for n in 1..20 { _ = pages.unmap(start + address_of(n * 50_001)) }
  }

  repack_now(edit pages)
  cooldown = root_cooldown(pages)
  for _ in 0..2 * cooldown {
    for page in [u64(1 << 58), 1 << 59, 5 << 57] { toggle(edit pages, page) }
  }

  expect root_cooldown(pages) == cooldown > 50
}
