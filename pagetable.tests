import random
import ./test/support/order { Order, any_order }
import ./test/support/places { all_pages, last_page, tib_pages, tib_start }
import ./tests/models/answers { extent, try_to_map, try_to_move }
import ./tests/models/ranges as extent_model { Ranges }
import ./tests/models/twins { Call, Frames, Twins }
import ./tests/numbers { Neighborhood, in_order, numbers_below, spread_out }
import ./tree/audit
import ./tree/node

test "an empty table faults everywhere" (address: u64) {
  expect PageTable.new().translate(address) is none
}

test "an address keeps its offset in the page" {
  var pages = PageTable.new()
  pages.map(0x7f00_0000_1000, 0x5000)
  expect pages.translate(0x7f00_0000_1abc) == 0x5abc
  expect pages.translate(0x7f00_0000_0fff) is none and pages.translate(0x7f00_0000_2000) is none
}

test "both ends of both address spaces can be mapped" {
  var pages = PageTable.new()
  pages.map(0, last_page)
  pages.map(last_page, 0)
  expect pages.translate(0xfff) == u64.max_value() and pages.translate(last_page) == 0
}

test "an unmapped page faults, and can be mapped again" {
  var pages = PageTable.new()
  pages.map(0x1000, 0x5000)
  pages.map(0x2000, 0x6000)
  expect pages.unmap(0x1000) == 0x5000
  expect pages.translate(0x1000) is none and pages.translate(0x2000) == 0x6000
  pages.map(0x1000, 0x7000)
  expect pages.translate(0x1000) == 0x7000 and pages.page_count == 2
}

test "a refused call changes nothing" {
  var pages = PageTable.new()
  pages.map(0x1000, 0x5000)
  pages.map(0x2000, 0x6000)
  before = copy pages
  expect pages.map(0x1000, 0x7000) fails :already_mapped(0x1000)
  expect pages.map(0x3001, 0x7000) fails :misaligned(0x3001)
  expect pages.map(0x3000, 0x7800) fails :misaligned(0x7800)
  expect pages.map(0x3001, 0x7800) fails :misaligned(0x3001)
  expect pages.unmap(0x1001) fails :misaligned(0x1001)
  expect pages.unmap(0x3000) is none
  expect is_laid_out_as(pages, before)
}

test "a refusal names the address" {
  expect "{Refusal.misaligned(0x3001)}" == "0x3001 isn't the start of a page"
  expect "{Refusal.too_long(0x3000)}" == "the range at 0x3000 is too long"
  expect "{Refusal.already_mapped(0xa000)}" == "the page at 0xa000 is already mapped"
}

test "two pages are told apart by any one bit, and every other bit faults" {
  first: u64 = 0x1234_5678_9abc_d000
  second = first ^ (1 << each(12..64))
  var pages = PageTable.new()
  pages.map(first, 0x1000)
  pages.map(second, 0x2000)
  expect pages.translate(first) == 0x1000 and pages.translate(second) == 0x2000

  for bit in 12..64 {
    stray = first ^ (1 << bit)
    if stray != second { expect pages.translate(stray) is none }
  }
}

test "the arena shrinks as pages leave, however its free blocks are scattered" {
  var pages = PageTable.new(), rng = random.new(1)
  addresses = List.filled_by(2000, _ => rng.next() & last_page)
  for page in addresses { pages.map(page, 0) }
  for page in addresses {
    _ = pages.unmap(page)
    expect pages.arena_bytes() <= 128 * pages.page_count
  }

  expect pages.arena_bytes() == 0
}

// A table that's out of allowance makes no lists, and its nodes have to follow the same rules.
type Allowance = usual | used_up

fn Allowance.table(self) -> PageTable {
  var pages = PageTable.new()
  if self == :used_up { set_allowance(edit pages, -(1 << 40)) }
  pages
}

// Maps every page to frame 0, so there are no runs. It tries both allowances.
fn mapping(page_numbers: [u64]) -> PageTable {
  var pages = each(Allowance.all).table()
  for number in page_numbers { pages.map(number * 4096, 0) }
  pages
}

test "a node widens with the page that would leave the wider one half full" {
  var pages = mapping([0, 4, 6])
  expect root_slots(pages) == 4
  pages.map(1 * 4096, 0)
  expect root_slots(pages) == 8
}

test "a child with an empty half doesn't pass for two" {
  // 0 and 3 make a node of four slots. When 3 has gone, 0 and 1 are both in its lower half.
  var pages = mapping([0, 3, 1, 8])
  _ = pages.unmap(3 * 4096)
  pages.map(12 * 4096, 0)
  expect root_slots(pages) == 4
}

test "a node narrows when it's down to a quarter full" {
  var pages = mapping(numbers_below(64))
  for number in reverse 17..64 { _ = pages.unmap(u64(number) * 4096) }
  expect root_slots(pages) == 64
  _ = pages.unmap(16 * 4096)
  expect root_slots(pages) == 16
}

test "a dense region becomes one node, in whatever order it's mapped" {
  pages = mapping(in_order(each(Order.all), numbers_below(4096)))
  expect root_slots(pages) == 4096
  for number in numbers_below(4096) { expect pages.walk_length(number * 4096) == 1 }
}

fn mapping_in_step(page_numbers: [u64]) -> PageTable {
  var pages = PageTable.new()
  for number in page_numbers { pages.map(number * 4096, number * 4096) }
  pages
}

test "adjacent pages with adjacent frames need no node, wherever they start" {
  numbers = in_order(each(Order.rising, Order.falling), numbers_below(5000).map(n => n + 777))
  pages = mapping_in_step(numbers)
  expect pages.arena_bytes() == 0
  for number in numbers {
    expect pages.translate(number * 4096 + 5) == number * 4096 + 5
  }

  expect pages.translate(777 * 4096 - 1) is none and pages.translate(5777 * 4096) is none
}

test "a hole turns a run into a list, and the rest of its pages keep their frames" {
  var pages = mapping_in_step(numbers_below(1000))
  expect pages.unmap(500 * 4096) == 500 * 4096
  expect root_slots(pages) == 1024 and pages.translate(500 * 4096) is none
  for number in numbers_below(1000) {
    if number != 500 { expect pages.translate(number * 4096) == number * 4096 }
  }
}

test "adjacent pages with other frames make one list, wherever they start" {
  numbers = in_order(each(Order.rising, Order.falling), numbers_below(1000).map(n => n + 777))
  var pages = PageTable.new()
  for number in numbers { pages.map(number * 4096, number * 8192) }
  expect pages.root.is_list() and root_slots(pages) == 1024
  for number in numbers {
    expect pages.translate(number * 4096 + 5) == number * 8192 + 5
  }

  // These share their slots with mapped pages.
  expect pages.translate((777 + 1024) * 4096) is none and pages.translate(752 * 4096) is none
}

test "a list takes four bytes a slot until it's given a high frame" {
  var pages = PageTable.new()
  for number in numbers_below(8) { pages.map(number * 4096, (1 << 44) - 8192) }
  expect pages.root.is_packed()

  high = each(u64(1 << 44) - 4096, last_page)
  _ = pages.unmap(3 * 4096)
  pages.map(3 * 4096, high)
  expect not pages.root.is_packed()
  for number in numbers_below(8) {
    expect pages.translate(number * 4096) == if number == 3 { high } else { (1 << 44) - 8192 }
  }
}

test "a run doesn't go on past the end of either address space" {
  var pages = PageTable.new()
  pages.map(0x1000, last_page)
  pages.map(0x2000, 0)
  pages.map(last_page, 0x5000)
  pages.map(0, 0x6000)
  expect pages.translate(0x1fff) == u64.max_value() and pages.translate(0x2000) == 0
  expect pages.translate(last_page) == 0x5000 and pages.translate(0) == 0x6000
}

test "a region that grows past its node widens it only if that's half full" {
  expect root_slots(mapping(numbers_below(63) + [64])) == 128
  expect root_slots(mapping(numbers_below(62) + [64])) < 128
}

test "pages at every power of two don't give a dense region a level for each" {
  var pages = mapping(numbers_below(4096))
  for number in in_order(each(Order.all), List.filled_by(40, n => u64(1) << (12 + n))) {
    pages.map(number * 4096, 0)
  }

  expect pages.walk_length(0) <= 26
}

test "objects far from a crowd of others don't make its walks long" {
  var rng = random.new(1)
  crowd = numbers_below(1 << 14).map(n => n * 16)
  pages = mapping(crowd + List.filled_by(1000, _ => rng.next() >> 12))
  for number in crowd { expect pages.walk_length(number * 4096) <= 3 }
}

test "each neighborhood gets its own width" {
  far: u64 = 1 << 40
  var pages = mapping(numbers_below(256) + [far, far + 2, far + 3])
  expect audit.slots(root_child(pages, 0)) == 256
  expect audit.slots(root_child(pages, root_slots(pages) / 2)) == 4

  for number in 8..256 { _ = pages.unmap(u64(number) * 4096) }
  expect audit.slots(root_child(pages, 0)) == 8
}

test "scattered pages are found in under two steps on average" {
  var rng = random.new(3)
  numbers = List.filled_by(5000, _ => rng.next() >> 12)
  pages = mapping(numbers)
  expect numbers.sum(number => pages.walk_length(number * 4096)) < 2 * numbers.size
}

test "pages at every power of four are the worst case for the rule on widening" {
  pages = mapping(in_order(each(Order.all), List.filled_by(26, n => u64(1) << (2 * n)) + [0]))
  expect pages.walk_length(0) == 26
}

test "a walk stops at the guard that it misses" {
  pages = mapping([0, 2, 1 << 40])
  expect pages.walk_length(0) == 2
  expect pages.walk_length(1 << 30) == 1 and pages.walk_length(1 << 60) == 0
}

test "a few pages that come and go can't keep a large table resizing" {
  // With them, the root can widen into the dense node. Without them, it has to narrow again.
  var pages = mapping(numbers_below(2048))
  var repacks = 0
  for _ in 0..512 {
    for number in [4096, 6144, 5120] {
      size = pages.arena_bytes()
      pages.map(u64(number) * 4096, 0)
      if pages.arena_bytes() < size { repacks += 1 }
    }

    for number in [5120, 6144, 4096] {
      size = pages.arena_bytes()
      _ = pages.unmap(u64(number) * 4096)
      if pages.arena_bytes() < size { repacks += 1 }
    }
  }

  expect 0 < repacks <= 512 * 6 / (2048 / 8) + 1
}

// Returns a table whose root has 8,192 slots and 512 changes to wait for, less the two it has seen.
fn cooling_crowd() -> PageTable {
  var pages = mapping_in_step(numbers_below(4096).map(n => n * 16))
  repack_now(edit pages)
  for _ in 0..2 { toggle(edit pages, 0) }
  expect root_slots(pages) == 8192 and cooldown_above(pages, 0) == 510
  pages
}

fn toggle(edit pages: PageTable, page: u64) {
  if pages.unmap(page) is none { pages.map(page, page) }
}

test "a large node isn't rebuilt early, however the nodes above it change" (seed: u64) {
  var rng = random.new(seed), pages = cooling_crowd()
  reach = rng.between(1, 12)
  strays =
    List.filled_by(rng.between(1, 24), _ => u64(rng.between(1, 7)) << (28 + rng.below(reach)))
  for _ in 0..400 {
    toggle(edit pages, strays[rng.below(strays.size)])
    expect cooldown_above(pages, 0) == 510
  }

  expect audited(pages).pages == pages.page_count
}

test "a node widens into a large one beneath it once its changes have paid for that" {
  var pages = cooling_crowd()
  for n in 4096..4096 + 400 { toggle(edit pages, u64(n) << 16) }
  expect pages.walk_length(0) == 2
  for n in 4096 + 400..4096 + 700 { toggle(edit pages, u64(n) << 16) }
  expect pages.walk_length(0) == 1
}

test "a stray page can't keep a large leaf splitting and merging" {
  var pages = mapping_in_step(numbers_below(2048))
  var merges = 0
  for _ in 0..512 {
    for number in [2048, 6144] { pages.map(u64(number) * 4096, u64(number) * 4096) }
    for number in [6144, 2048] { _ = pages.unmap(u64(number) * 4096) }
    if not pages.root.is_node() { merges += 1 }
  }

  // Each map and unmap pays for merging four pages.
  expect 0 < merges <= 4 * (2048 + 512 * 4) / 2048
}

type StrideBit = Int where 12 <= it < 64
type RunSize = Int where 1 <= it <= 48
data Run { place: Neighborhood, skip: RunSize, stride_bit: StrideBit, size: RunSize }

// A run that passes the end of the address space goes on from 0.
fn Run.pages(self) -> List<u64> {
  first = @place.start + 4096 * u64(@skip - 1)
  List.filled_by(@size, i => first +% (u64(i) <<% @stride_bit))
}

type Step = map(Run) | unmap(Run)
type Steps = List<Step> where it.size <= 24

test "runs of maps and unmaps agree with the model" (steps: Steps, frames: Frames) {
  var twins = Twins { frames }
  for step in steps {
    match step {
      :map(run) => for page in run.pages() { twins.map(page) }
      :unmap(run) => for page in run.pages() { twins.unmap(page) }
    }

    twins.compare_pages()
    twins.compare_repacked()
  }

  twins.compare_near_misses()
}

// Pages vary only in a few chosen bits, which gives both dense nodes and guards between them.
test "a table agrees with the model as it fills, churns and drains" (seed: u64, frames: Frames) {
  var rng = random.new(seed), twins = Twins { frames }, varying: u64 = 0
  for _ in 0..3 {
    varying |= u64((1 << rng.between(1, 4)) - 1) <<% rng.between(12, 63)
  }

  base = rng.next() & last_page

  for map_chance in [0.9, 0.5, 0.1] {
    for step in 0..400 {
      page = base ^ (rng.next() & varying)
      if rng.chance(map_chance) { twins.map(page) } else { twins.unmap(page) }
      if step % 40 == 0 { twins.compare_pages() }
    }
  }

  twins.compare_near_misses()
  for page in twins.model.keys() { twins.unmap(page) }
  twins.compare_pages()
}

// Stretches of adjacent pages come and go in either direction, so that leaves meet, merge and
// split.
test "stretches of adjacent pages agree with the model" (seed: u64, frames: Frames) {
  var rng = random.new(seed), twins = Twins { frames }
  base = Neighborhood.all[rng.below(4)].start
  room = 1 << rng.between(3, 9)
  for map_chance in [0.8, 0.2] {
    for _ in 0..25 {
      first = rng.below(room)
      numbers = List.filled_by(rng.between(1, 1 << rng.below(7)), n => u64(first + n))
      is_mapping = rng.chance(map_chance)
      for number in in_order(any_order(edit rng), numbers) {
        page = base +% number * 4096
        if is_mapping { twins.map(page) } else { twins.unmap(page) }
      }

      twins.compare_pages()
      twins.compare_repacked()
    }
  }

  twins.compare_near_misses()
}

// Each object is a list of high frames that's thinned out to just over a quarter, and they're
// spread so that every node above them is only half full.
test "the emptiest lists under the emptiest nodes stay within the bound" {
  var twins = Twins { frames: :scattered }
  slots = each(4, 8, 16, 64)
  starts = List.filled_by(32, n => spread_out(n) << 20)
  for start in starts {
    for number in numbers_below(slots) { twins.map(start + number * 4096) }
  }

  for start in starts {
    for number in 1..slots - slots / 4 { twins.unmap(start + u64(number) * 4096) }
  }

  lists = audited(twins.pages).lists
  expect lists.count(((_, fill)) => fill == audit.Fill { occupied: slots / 4 + 1, slots }) == 32
  for start in starts {
    twins.compare_repacked()
    twins.unmap(start)
  }
}

// A list may have moved or been stretched, and still be the same one.
fn is_same_list(earlier: Entry, later: Entry) -> Bool {
  earlier.slot_count() == later.slot_count() and later.offset_of(earlier.start()) is not none
}

// Maps or unmaps a page, and expects each node or list that's new to be at least half full.
fn change(edit twins: Twins, page: u64, is_mapping: Bool, edit before: audit.Totals) {
  if is_mapping { twins.map(page) } else { twins.unmap(page) }
  expect_new_parts_half_full(twins.pages, edit before)
}

fn expect_new_parts_half_full(pages: PageTable, edit before: audit.Totals) {
  after = audited(pages)
  for key, fill in after.nodes { expect before.nodes.has(key) or fill.is_half_full() }
  for (list, fill) in after.lists {
    expect fill.is_half_full() or before.lists.any(((earlier, _)) => is_same_list(earlier, list))
  }

  before = after
}

test "every node or list that a call makes or resizes is at least half full" (seed: u64) {
  var rng = random.new(seed), before = audit.Totals {}
  var twins = Twins { frames: each(Frames.all), pages: each(Allowance.all).table() }
  stride_bit = each(12, rng.between(12, 56))
  for map_chance in [0.9, 0.1] {
    for _ in 0..150 {
      page = u64(rng.below(1 << rng.between(1, 8))) << stride_bit
      change(edit twins, page, rng.chance(map_chance), edit before)
    }
  }
}

// A leaf counts for two slots while a width is being chosen, so long ones are the hard case.
test "nodes and lists over long leaves are at least half full too" (seed: u64, frames: Frames) {
  var rng = random.new(seed), twins = Twins { frames }, before = audit.Totals {}
  base = Neighborhood.all[rng.below(4)].start
  room = 1 << rng.between(4, 11)
  for map_chance in [0.9, 0.3] {
    for _ in 0..12 {
      first = rng.below(room)
      numbers = List.filled_by(rng.between(1, 1 << rng.below(7)), n => u64(first + n))
      is_mapping = rng.chance(map_chance)
      for number in in_order(any_order(edit rng), numbers) {
        change(edit twins, base +% number * 4096, is_mapping, edit before)
      }
    }
  }
}

// It tries each order.
fn five_single_pages() -> PageTable {
  frame_numbers: [u64; 7] = [0, 8, 9, 0xa, 0x20, 0, 0x22]
  var pages = PageTable.new()
  for number in in_order(each(Order.all), [1, 2, 3, 4, 6]) {
    pages.map(number * 4096, frame_numbers[Int(number)] * 4096)
  }

  pages
}

test "a list has the longest extents within its range, lowest first" {
  pages = five_single_pages()
  expect pages.list_range(0, all_pages)
    == [extent(0x1000, 0x8000, 3), extent(0x4000, 0x20000, 1), extent(0x6000, 0x22000, 1)]
  expect pages.list_range(0x2000, 1) == [extent(0x2000, 0x9000, 1)]
  expect pages.list_range(0x2000, 0) == [] and pages.list_range(0x5000, 1) == []
}

test "an extent doesn't go on past the last frame" {
  var pages = PageTable.new()
  pages.map(0, last_page)
  pages.map(0x1000, 0)
  expect pages.list_range(0, all_pages) == [extent(0, last_page, 1), extent(0x1000, 0, 1)]
}

test "a range may reach the top of the address space, but not pass it" {
  var pages = PageTable.new()
  pages.map(last_page, 0)
  expect pages.list_range(last_page, 1) == [extent(last_page, 0, 1)]
  expect pages.list_range(last_page, 2) fails :too_long(0xffff_ffff_ffff_f000)
  expect pages.list_range(0, each(all_pages + 1, u64.max_value())) fails :too_long(0)
  expect pages.list_range(0x1001, each(0, all_pages)) fails :misaligned(0x1001)
}

test "a gap is the lowest that lies wholly inside its range" {
  pages = five_single_pages()
  expect pages.find_gap(0x1000, 8, 1) == 0x5000 and pages.find_gap(0x1000, 8, 2) == 0x7000
  expect pages.find_gap(0x1000, 8, each(3, 9, u64.max_value())) is none
  expect pages.find_gap(0x1000, each(0, 8), 0) == 0x1000
  expect pages.find_gap(0x1001, 0, 0) fails :misaligned(0x1001)
  expect pages.find_gap(0x1000, all_pages, 0) fails :too_long(0x1000)
}

test "a gap may reach the top of the address space" {
  var pages = PageTable.new()
  expect pages.find_gap(0, all_pages, all_pages) == 0
  pages.map(0, 0)
  expect pages.find_gap(0, all_pages, all_pages - 1) == 0x1000
  pages.map(last_page, 0)
  expect pages.find_gap(0, all_pages, all_pages - 1) is none
  expect pages.find_gap(last_page, 1, 1) is none and pages.find_gap(last_page, 1, 0) == last_page
}

test "unmapping a range passes over holes, and returns what was there" {
  var pages = five_single_pages()
  expect pages.unmap_range(0x2000, 4) == [extent(0x2000, 0x9000, 2), extent(0x4000, 0x20000, 1)]
  expect pages.page_count == 2 and pages.find_gap(0x1000, 8, 3) == 0x2000
  expect pages.unmap_range(0, all_pages) == [extent(0x1000, 0x8000, 1), extent(0x6000, 0x22000, 1)]
  expect pages.page_count == 0 and pages.arena_bytes() == 0
}

test "a range unmap that's refused, or finds nothing, changes nothing" {
  var pages = five_single_pages()
  before = copy pages
  expect pages.unmap_range(0x1001, each(0, 1, all_pages)) fails :misaligned(0x1001)
  expect pages.unmap_range(0x1000, all_pages) fails :too_long(0x1000)
  expect pages.unmap_range(0x2000, 0) == [] and pages.unmap_range(0x5000, 1) == []
  expect is_laid_out_as(pages, before)
}

test "a node narrows when a range unmap leaves it a quarter full" {
  var pages = mapping(numbers_below(4096))
  _ = pages.unmap_range(1025 * 4096, 4096)
  expect root_slots(pages) == 4096
  _ = pages.unmap_range(16 * 4096, 4096)
  expect root_slots(pages) == 16
}

test "a range is mapped whole or not at all" {
  var pages = PageTable.new()
  pages.map_range(0x10000, 3, 0x50000)
  expect pages.translate(0x12abc) == 0x52abc
  before = copy pages
  expect pages.map_range(0xe000, each(8, 1 << 28), 0x90000) fails :already_mapped(0x10000)
  expect pages.map_range(0x11000, 8, 0x90000) fails :already_mapped(0x11000)
  expect pages.translate(each(0xe000, 0xffff, 0x13000)) is none
  expect pages.page_count == 3 and is_laid_out_as(pages, before)
}

test "a range map gives the first refusal that applies" {
  var pages = PageTable.new()
  pages.map_range(0xffff_ffff_ffff_e000, 2, 0)
  expect pages.translate(u64.max_value()) == 0x1fff
  before = copy pages

  pages.map_range(0xffff_ffff_ffff_e000, 0, 0)
  expect pages.map_range(0xffff_ffff_ffff_e000, 3, 0) fails :too_long(0xffff_ffff_ffff_e000)
  expect pages.map_range(0, 2, last_page) fails :too_long(0)
  expect pages.map_range(0, each((1 << 28) + 1, u64.max_value()), 0) fails :too_long(0)
  expect pages.map_range(0x1001, each(0, all_pages), 0x2002) fails :misaligned(0x1001)
  expect pages.map_range(0x1000, each(0, all_pages), 0x2002) fails :misaligned(0x2002)
  expect pages.page_count == 2 and is_laid_out_as(pages, before)
}

test "range calls pass over a large hole in a list or a node, but not a page inside it" {
  // The list's ring wraps around at page 8,192.
  var pages = mapping(numbers_below(8000).map(n => n + 5000))
  _ = pages.unmap_range(6001 * 4096, 5000)
  expect pages.find_gap(5000 * 4096, 8000, 5000) == 6001 * 4096
  page: u64 = each(6001, 7167, 7168, 8191, 8192, 9217, 11_000) * 4096
  frame = each(0, last_page)
  pages.map(page, frame)
  expect pages.find_gap(5000 * 4096, 8000, 5000) is none
  expect pages.unmap_range(6001 * 4096, 5000) == [extent(page, frame, 1)]
  expect pages.translate(page) is none
}

fn one_range(start: u64, count: u64) -> PageTable {
  var pages = PageTable.new()
  pages.map_range(start, count, 0x1000)
  pages
}

test "a range of 1 TiB stays small when a page is cut out of it" {
  var pages = one_range(tib_start, tib_pages)
  expect pages.page_count == 1 << 28 and pages.arena_bytes() < 10_000
  expect pages.unmap(0x7f92_3456_7000) == 0x80_0000_1000
  expect pages.arena_bytes() < 10_000
  both = [
    extent(tib_start, 0x1000, 1 << 27),
    extent(0x7f92_3456_8000, 0x80_0000_2000, (1 << 27) - 1),
  ]
  expect pages.list_range(0, all_pages) == both
  expect pages.find_gap(tib_start, tib_pages, 1) == 0x7f92_3456_7000
  expect pages.unmap_range(0, all_pages) == both
  expect pages.page_count == 0 and pages.arena_bytes() == 0
}

test "a large range by itself takes a slot for each 8 GiB" {
  chunks: u64 = each(2, 8, 128)
  expect root_slots(one_range(1 << 40, chunks << 21)) == chunks
}

test "a large range may end at the top of both address spaces" {
  count = each(65, (1 << 22) + 1, tib_pages)
  start = 0 -% count * 4096
  var pages = PageTable.new()
  pages.map_range(start, count, start)
  expect pages.translate(u64.max_value()) == u64.max_value() and pages.translate(start - 1) is none
  expect pages.list_range(0, all_pages) == [extent(start, start, count)]
}

test "a large range doesn't become a list, however much allowance there is" {
  var pages = one_range(tib_start, 1 << 19)
  set_allowance(edit pages, 1 << 40)
  pages.map(tib_start - 4096, each(0, last_page))
  pages.map(tib_start + (4096 << 19), each(0x1000 + (4096 << 19), last_page))
  _ = pages.unmap(tib_start + 4096 * 12_345)
  expect pages.arena_bytes() < 10_000
}

test "a large range doesn't take a slot for each page in a hole among dense ones" {
  var pages = mapping(numbers_below(4096))
  _ = pages.unmap_range(1001 * 4096, 2000)
  pages.map_range(1001 * 4096, 2000, 0x5000)
  expect root_slots(pages) <= 256
  expect audited(pages).pages == 4096
  expect pages.list_range(1000 * 4096, 2002)
    == [extent(1000 * 4096, 0, 1), extent(1001 * 4096, 0x5000, 2000), extent(3001 * 4096, 0, 1)]
}

test "a large range takes few runs, whatever is mapped around it, before or after" (seed: u64) {
  // The heap stops just past a power of two, so its node is half empty, and has long to wait.
  var rng = random.new(seed), pages = Allowance.all[rng.below(2)].table()
  stride = rng.between(1, 1 << rng.below(15))
  base = 1 << 30
  size = (1 << (4000 * stride).bit_width()) / stride + rng.between(1, 40)
  is_rising = rng.chance(0.5)
  for n in 0..size {
    pages.map(address_of(if is_rising { base + n * stride } else { base - 1 - n * stride }), 0)
  }

  count = rng.between(65, 2 * size * stride)
  distance = size * stride + rng.below(1 << rng.below(12))
  first = if is_rising { base + distance } else { base - distance - count }
  pages.map_range(address_of(first), u64(count), 0)

  // A node gives a range at most some 128 slots, and there are only a few at each of its ends.
  expect runs_in(pages, first, first + count) <= 400
  for n in 0..rng.below(2000) {
    number = if is_rising { first + count + n * stride } else { first - 1 - n * stride }
    pages.map(address_of(number), 0)
  }

  expect runs_in(pages, first, first + count) <= 400
  expect pages.list_range(address_of(first), u64(count))
    == [extent(address_of(first), 0, u64(count))]
  expect audited(pages).pages == pages.page_count
}

test "a node that narrows for a large range leaves a cooling one beneath it whole" {
  // With the larger slots, no one chunk of the range is enough to narrow the node.
  slot_bits = each(13, 16)
  crowd = (255 << slot_bits) + 100
  var pages = Allowance.used_up.table()
  for n in 0..8000 { pages.map(address_of(crowd + n), 0) }
  for slot in 0..127 { pages.map(address_of(slot << slot_bits), 0) }
  repack_now(edit pages)
  _ = pages.unmap(address_of(126 << slot_bits))
  expect root_slots(pages) == 256 and cooldown_above(pages, address_of(crowd)) == 1000

  // The range ends inside the crowd's node.
  range = extent(address_of(126 << slot_bits), 0x5000, u64(crowd - (126 << slot_bits)))
  pages.map_range(range.page, range.count, range.frame)
  expect root_slots(pages) <= 64 and cooldown_above(pages, address_of(crowd)) == 999
  expect pages.list_range(range.page, range.count) == [range]
  expect audited(pages).pages == pages.page_count
}

test "a large range is one run again once its guard pages are put back" {
  var pages = one_range(1 << 33, (1 << 21) - 5), rng = random.new(1)
  guard_count: u64 = each(1, 5, 100)
  offsets = in_order(
    Order.shuffled,
    List.filled_by(each(1, 300), n => u64(n * 6000 + rng.below(5000)) * 4096),
  )
  for offset in offsets { _ = pages.unmap_range((1 << 33) + offset, guard_count) }
  for offset in offsets {
    pages.map_range((1 << 33) + offset, guard_count, 0x1000 + offset)
  }

  expect pages.root == one_range(1 << 33, (1 << 21) - 5).root
}

test "a large range is one run again once its neighbors have gone" {
  var pages = one_range(1 << 32, 1 << 19), rng = random.new(1)
  neighbors = Set.of(
    List.filled_by(each(1, 2000), _ => u64((3 << 19) + rng.below(1 << rng.below(20))) * 4096)
  )
  for page in neighbors { pages.map(page, 0) }
  for page in neighbors { _ = pages.unmap(page) }
  expect pages.root == one_range(1 << 32, 1 << 19).root
}

test "a large range that comes and goes can't keep the crowds beside it resizing" {
  var pages = one_range(tib_start, tib_pages), rng = random.new(1)
  crowd = Set.of(List.filled_by(4096, _ => tib_start - u64(rng.between(1, 1 << 22)) * 4096))
  for page in crowd { pages.map(page, 0) }

  var walks = 0, resizes = 0
  for _ in 0..40 {
    _ = pages.unmap_range(tib_start, tib_pages)
    pages.map_range(tib_start, tib_pages, 0x1000)
    total = crowd.keys().sum(page => pages.walk_length(page))
    if replace(edit walks, total) != total { resizes += 1 }
  }

  expect resizes <= 4
}

test "far objects neither rebuild a guarded range nor wait for it" {
  var pages = one_range(tib_start, tib_pages), rng = random.new(1)
  for _ in 0..1000 {
    _ = pages.unmap(tib_start + address_of(rng.below(Int(tib_pages))))
  }

  // The range crosses a round address, so most of it is in a node beneath the root.
  range_node = root_child(pages, 1)
  expect range_node.is_node()
  objects = List.filled_by(1000, _ => address_of(rng.between(1 << 40, (1 << 52) - 1)))
  for few in objects.chunks(4) {
    for _ in 0..4 {
      for page in few { toggle(edit pages, page) }
    }
  }

  expect root_child(pages, 1) == range_node
  for page in objects { pages.map(page, 0) }
  expect objects.sum(page => pages.walk_length(page)) < 2 * objects.size
  expect audited(pages).pages == pages.page_count
}

test "far pages can't make a node over guarded ranges lose its cooldown" {
  var pages = PageTable.new()
  for start in [u64(1 << 40), 1 << 44] {
    pages.map_range(start, 1 << 20, 0)
    for n in 1..20 { _ = pages.unmap(start + address_of(n * 50_001)) }
  }

  repack_now(edit pages)
  cooldown = root_cooldown(pages)
  for _ in 0..2 * cooldown {
    for page in [u64(1 << 58), 1 << 59, 5 << 57] { toggle(edit pages, page) }
  }

  expect root_cooldown(pages) == cooldown > 50
}

test "the arena shrinks as pages leave from beside a large range" {
  var pages = one_range(tib_start, tib_pages), rng = random.new(1)
  crowd = Set.of(List.filled_by(20_000, _ => tib_start - u64(rng.between(1, 1 << 22)) * 4096))
  for page in crowd { pages.map(page, 0) }
  expect pages.arena_bytes() > 500_000
  for page in crowd { _ = pages.unmap(page) }
  expect pages.arena_bytes() < 100_000
}

test "a moved range keeps its frames, and its old place faults" {
  var pages = PageTable.new()
  pages.map_range(0x10000, 3, 0x50000)
  expect pages.move_range(0x10000, 3, 0x7f00_0000_0000) == 3
  expect pages.translate(0x7f00_0000_2abc) == 0x52abc and pages.page_count == 3
  expect pages.translate(0x10000) is none and pages.translate(0x12abc) is none
}

test "a moved range keeps its holes, and leaves the pages beside it" {
  var pages = PageTable.new()
  for (page, frame) in [(0x1000, 0x8000), (0x2000, 0x9000), (0x3000, 0xa000), (0x5000, 0x20000)] {
    pages.map(u64(page), u64(frame))
  }

  expect pages.move_range(0x2000, 5, 0x40000) == 3
  expect pages.list_range(0, all_pages)
    == [extent(0x1000, 0x8000, 1), extent(0x40000, 0x9000, 2), extent(0x43000, 0x20000, 1)]
}

test "a range may move onto part of itself, to where it is, or with nothing in it" {
  var pages = PageTable.new()
  pages.map_range(0x10000, 4, 0x50000)
  expect pages.move_range(0x10000, 4, 0x11000) == 4
  expect pages.list_range(0, all_pages) == [extent(0x11000, 0x50000, 4)]
  expect pages.move_range(0x11000, 4, 0xf000) == 4
  expect pages.list_range(0, all_pages) == [extent(0xf000, 0x50000, 4)]

  before = copy pages
  expect pages.move_range(0xf000, 4, 0xf000) == 4
  expect pages.move_range(0x80000, 8, 0x90000) == 0
  expect pages.move_range(0x80000, 8, 0xf000) fails :already_mapped(0xf000)
  expect pages.move_range(0xf000, 0, 0x10000) == 0
  expect is_laid_out_as(pages, before)
}

test "a move gives the first refusal that applies" {
  var pages = PageTable.new()
  pages.map_range(0x1000, 2, 0x8000)
  before = copy pages
  expect pages.move_range(0x1000, 2, last_page) fails :too_long(0x1000)
  expect pages.move_range(0x2000, 2, last_page) fails :too_long(0x2000)
  expect pages.move_range(last_page, 2, 0) fails :too_long(0xffff_ffff_ffff_f000)
  expect pages.move_range(0, each(all_pages + 1, u64.max_value()), 0) fails :too_long(0)
  expect pages.move_range(0x1001, 0, 0x2002) fails :misaligned(0x1001)
  expect pages.move_range(0x1000, each(0, all_pages), 0x2002) fails :misaligned(0x2002)
  expect pages.move_range(0, all_pages, 0) == 2
  expect is_laid_out_as(pages, before)

  expect pages.move_range(0x1000, 2, 0xffff_ffff_ffff_e000) == 2
  expect pages.translate(u64.max_value()) == 0x9fff
  pages.map(0x1000, 0)
  expect pages.move_range(0x1000, 2, last_page) fails :too_long(0x1000)
}

test "a move that would land on a page that stays is refused, and changes nothing" {
  var pages = five_single_pages()
  before = copy pages
  expect pages.move_range(0x1000, 3, 0x2000) fails :already_mapped(0x4000)
  expect pages.move_range(0x1000, 3, 0x4000) fails :already_mapped(0x4000)
  expect pages.move_range(0x1000, 4, 0x3000) fails :already_mapped(0x6000)
  expect pages.move_range(0x3000, 4, 0x1000) fails :already_mapped(0x1000)
  expect pages.move_range(0x4000, 3, 0) fails :already_mapped(0x1000)
  expect is_laid_out_as(pages, before)
}

// Three pages with a guard in the middle, and another object further on.
fn guarded_region_and_object() -> PageTable {
  var pages = PageTable.new()
  pages.map_range(0x10000, 3, 0x50000)
  _ = pages.unmap(0x11000)
  pages.map(0x21000, 0x90000)
  pages
}

test "a move is refused if a guard page would fall on another object" {
  var pages = guarded_region_and_object()
  before = copy pages
  expect pages.move_range(0x10000, 3, 0x20000) fails :already_mapped(0x21000)
  expect is_laid_out_as(pages, before)
  pages.map(0x22000, 0xa0000)
  expect pages.move_range(0x10000, 3, 0x20000) fails :already_mapped(0x21000)

  for page in [0x21000, 0x22000] { _ = pages.unmap(u64(page)) }
  expect pages.move_range(0x10000, 3, 0x20000) == 2
  expect pages.list_range(0, all_pages)
    == [extent(0x20000, 0x50000, 1), extent(0x22000, 0x52000, 1)]
}

test "a range with nothing mapped needs a free place too, and its own pages are never in the way" {
  var pages = guarded_region_and_object()
  expect pages.move_range(0x80000, 8, 0x20000) fails :already_mapped(0x21000)
  expect pages.move_range(0x80000, 8, 0x19000) == 0
  expect pages.move_range(0x80000, 0, 0x21000) == 0
  expect pages.move_range(0x10000, 3, 0x11000) == 2
  expect pages.list_range(0, all_pages)
    == [extent(0x11000, 0x50000, 1), extent(0x13000, 0x52000, 1), extent(0x21000, 0x90000, 1)]
}

test "a move may take over 2^28 pages, and they stay small" {
  var pages = PageTable.new()
  pages.map_range(0x100_0000_0000, tib_pages, 0)
  pages.map_range(0x200_0000_0000, tib_pages, 0x100_0000_0000)
  expect pages.move_range(0x100_0000_0000, 1 << 29, tib_start) == 1 << 29
  expect pages.list_range(0, all_pages) == [extent(tib_start, 0, 1 << 29)]
  expect pages.arena_bytes() < 1_000_000
  for n in 0..u64(1 << 10) { expect pages.walk_length(tib_start + (n << 31)) <= 10 }
}

test "a large range stays small when it moves, though guard pages cut it into short extents" {
  stride: u64 = each(16, 64)
  var pages = one_range(1 << 40, 1 << 16)
  for n in 1..(1 << 16) / stride { _ = pages.unmap((1 << 40) + n * stride * 4096) }
  holes = (1 << 16) - pages.page_count
  expect pages.arena_bytes() <= 2000 * holes
  expect pages.move_range(1 << 40, 1 << 16, 1 << 50) == pages.page_count
  expect pages.arena_bytes() <= 2000 * holes
}

test "a range with a hole every few pages moves just as it would by hand" {
  var pages = one_range(1 << 40, 4096)
  for n in 1..u64(512) { _ = pages.unmap((1 << 40) + n * 8 * 4096) }
  expect_to_move_as_by_hand(edit pages, 1 << 40, 4096, (1 << 40) + 4096)
}

// Free blocks are compared too, so a move can't have built anything more along the way.
fn expect_to_move_as_by_hand(edit pages: PageTable, start: u64, count: u64, new_start: u64) {
  var by_hand = copy pages
  for piece in by_hand.unmap_range(start, count) {
    by_hand.map_range(new_start + (piece.page - start), piece.count, piece.frame)
  }

  _ = pages.move_range(start, count, new_start)
  expect is_laid_out_as(pages, by_hand)
}

test "any move does just the resizing that one by hand would" (seed: u64) {
  var rng = random.new(seed)
  count = u64(rng.between(1, 1 << rng.between(6, 10)))
  var pages = one_range(tib_start, count)
  stride = u64(rng.between(2, 80))
  replace_chance = [0.0, 0.5, 1.0][rng.below(3)]
  for n in 1..=(count - 1) / stride {
    _ = pages.unmap(tib_start + n * stride * 4096)
    if rng.chance(replace_chance) { pages.map(tib_start + n * stride * 4096, 0) }
  }

  for number in numbers_below(2 * Int(count)) { pages.map(number * 4096, 0) }
  hole = u64(rng.below(Int(count))) * 4096
  _ = pages.unmap_range(hole, count)
  new_start = [hole, tib_start + 4096, 1 << 50][rng.below(3)]
  expect_to_move_as_by_hand(edit pages, tib_start, count, new_start)
}

test "a few pages of a large range can move into a list without splitting it" {
  var pages = PageTable.new()
  for number in numbers_below(4096) { pages.map(number * 4096, 0) }
  _ = pages.unmap_range(1000 * 4096, 64)
  pages.map_range(tib_start, tib_pages, 0)
  expect pages.move_range(tib_start, 64, 1000 * 4096) == 64
  expect audited(pages).lists.map(((_, fill)) => fill.occupied) == [4096]
}

test "range calls and single ones agree with the model" (
  seed: u64,
  frames: Frames,
  allowance: Allowance,
) {
  var rng = random.new(seed), twins = Twins { frames, pages: allowance.table() }
  reach = rng.between(3, 12)
  places = List.filled_by(2, _ => Neighborhood.all[rng.below(4)])
  for _ in 0..60 {
    (start, count) = places[rng.below(2)].any_range(reach, edit rng)
    twins.call(Call.all[rng.below(Call.all.size)], start, count)
    twins.compare_pages()
  }

  twins.call(:list_range, 0, all_pages)
  twins.compare_repacked()
  (middle, _) = places[0].any_range(reach, edit rng)
  for start in [middle, 0] {
    twins.unmap_range(start, all_pages - start / 4096)
    twins.compare_pages()
  }
}

test "moves among other calls agree with the model" (
  seed: u64,
  frames: Frames,
  allowance: Allowance,
) {
  var rng = random.new(seed), twins = Twins { frames, pages: allowance.table() }
  reach = rng.between(3, 10)
  places = List.filled_by(2, _ => Neighborhood.all[rng.below(4)])
  for _ in 0..30 {
    (first, size) = places[rng.below(2)].any_range(reach, edit rng)
    twins.call(Call.all[rng.below(Call.all.size)], first, size)

    (start, count) = places[rng.below(2)].any_range(reach, edit rng)
    (elsewhere, _) = places[rng.below(2)].any_range(reach, edit rng)
    nearby = start +% u64(rng.between(-4, 4) + (1 << 52)) *% 4096
    twins.move_range(start, count, if rng.chance(0.5) { nearby } else { elsewhere })
    twins.compare_pages()
  }

  twins.compare_repacked()
}

test "ranges of every size agree with their model, stay small, and make half-full nodes" (
  seed: u64,
) {
  var rng = random.new(seed), pages = PageTable.new(), model = Ranges {}, before = audit.Totals {}
  for call in 1..=50 {
    (first, end) = model.any_range(edit rng)
    there = model.between(first, end)
    wanted = extent(first * 4096, if rng.chance(0.7) { first * 4096 } else { 0 }, end - first)
    if rng.chance(0.3) {
      expect pages.unmap_range(wanted.page, wanted.count) == there
      model.replace(first, end, [])
    } else if there.first() is some(lowest) {
      expect try_to_map(edit pages, wanted) == Refusal.already_mapped(lowest.page)
    } else {
      pages.map_range(wanted.page, wanted.count, wanted.frame)
      model.replace(first, end, [wanted])
    }

    model.compare(pages)
    expect_new_parts_half_full(pages, edit before)
    expect pages.arena_bytes() <= 32_000 * call
  }
}

test "moves of every size agree with their model, stay small, and make half-full nodes" (
  seed: u64,
) {
  var rng = random.new(seed), pages = PageTable.new(), model = Ranges {}, before = audit.Totals {}
  for turn in 1..=25 {
    (low, high) = model.any_range(edit rng)
    _ = pages.unmap_range(low * 4096, high - low)
    is_a_hole = rng.chance(0.3)
    if not is_a_hole { pages.map_range(low * 4096, high - low, 0) }
    model.replace(low, high, if is_a_hole { [] } else { [extent(low * 4096, 0, high - low)] })
    expect_new_parts_half_full(pages, edit before)

    (first, end) = model.any_range(edit rng)
    new_first = min(model.any_range(edit rng).0, all_pages - (end - first))
    expect try_to_move(edit pages, first * 4096, end - first, new_first * 4096)
      == model.move(first, end, new_first)
    model.compare(pages)
    expect_new_parts_half_full(pages, edit before)
    expect pages.arena_bytes() <= 32_000 * 2 * turn
  }
}

// Expects every rule on the tree's structure, and returns what it holds.
pub fn audited(pages: PageTable) -> audit.Totals { audit.check(pages.arena, pages.root) }

// Whether two tables are alike in every cell, even the free ones.
pub fn is_laid_out_as(pages: PageTable, other: PageTable) -> Bool {
  pages.arena == other.arena and pages.root == other.root and pages.page_count == other.page_count
}

pub fn root_slots(pages: PageTable) -> Int { audit.slots(pages.root) }

pub fn root_child(pages: PageTable, slot: Int) -> Entry {
  node.child(pages.arena, pages.root, slot)
}

pub fn root_cooldown(pages: PageTable) -> Int { node.wait_of(pages.arena, pages.root).cooldown }

// Returns the cooldown of the last node on a mapped page's walk.
pub fn cooldown_above(pages: PageTable, page: u64) -> Int {
  spot = tree.walk(pages.arena, pages.root, page, pages.model) else panic("the page is mapped")
  node.wait_of(pages.arena, spot.parent).cooldown
}

// Returns how many runs a range call has to go through, among pages that are all mapped.
pub fn runs_in(pages: PageTable, first: Int, end: Int) -> Int {
  var runs = 0, at = first
  while search.first_run(pages.arena, pages.root, at, end, pages.model, proof_only(everywhere()))
      is some(run) {
    runs += 1
    at = min(run.end_number(), end)
  }

  runs
}

pub fn repack_now(edit pages: PageTable) {
  pages.root = repack.repack(edit pages.arena, pages.root, pages.page_count, pages.model)
}

pub fn set_allowance(edit pages: PageTable, allowance: Int) { pages.arena.allowance = allowance }
