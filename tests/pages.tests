// What mapping, unmapping and translating single pages answer.
import random
import ../pagetable { PageTable, Refusal, is_laid_out_as }
import ../test/support/order { any_order }
import ../test/support/places { last_page }
import ./models/twins { Frames, Twins }
import ./numbers { Neighborhood, in_order }

test "an empty table faults everywhere" (address: u64) {
  expect PageTable.new().translate(address) is none
}

test "an address keeps its offset in the page" {
  var pages = PageTable.new()
  pages.map(0x7f00_0000_1000, 0x5000)
  expect pages.translate(0x7f00_0000_1abc) == 0x5abc
  expect pages.translate(0x7f00_0000_0fff) is none and pages.translate(0x7f00_0000_2000) is none
}

test "both ends of both address spaces can be mapped" {
  var pages = PageTable.new()
  pages.map(0, last_page)
  pages.map(last_page, 0)
  expect pages.translate(0xfff) == u64.max_value() and pages.translate(last_page) == 0
}

test "an unmapped page faults, and can be mapped again" {
  var pages = PageTable.new()
  pages.map(0x1000, 0x5000)
  pages.map(0x2000, 0x6000)
  expect pages.unmap(0x1000) == 0x5000
  expect pages.translate(0x1000) is none and pages.translate(0x2000) == 0x6000
  pages.map(0x1000, 0x7000)
  expect pages.translate(0x1000) == 0x7000 and pages.page_count == 2
}

test "a refused call changes nothing" {
  var pages = PageTable.new()
  pages.map(0x1000, 0x5000)
  pages.map(0x2000, 0x6000)
  before = copy pages
  expect pages.map(0x1000, 0x7000) fails :already_mapped(0x1000)
  expect pages.map(0x3001, 0x7000) fails :misaligned(0x3001)
  expect pages.map(0x3000, 0x7800) fails :misaligned(0x7800)
  expect pages.map(0x3001, 0x7800) fails :misaligned(0x3001)
  expect pages.unmap(0x1001) fails :misaligned(0x1001)
  expect pages.unmap(0x3000) is none
  expect is_laid_out_as(pages, before)
}

test "a refusal names the address" {
  expect "{Refusal.misaligned(0x3001)}" == "0x3001 isn't the start of a page"
  expect "{Refusal.too_long(0x3000)}" == "the range at 0x3000 is too long"
  expect "{Refusal.already_mapped(0xa000)}" == "the page at 0xa000 is already mapped"
}

test "two pages are told apart by any one bit, and every other bit faults" {
  first: u64 = 0x1234_5678_9abc_d000
  second = first ^ (1 << each(12..64))
  var pages = PageTable.new()
  pages.map(first, 0x1000)
  pages.map(second, 0x2000)
  expect pages.translate(first) == 0x1000 and pages.translate(second) == 0x2000

  for bit in 12..64 {
    stray = first ^ (1 << bit)
    if stray != second { expect pages.translate(stray) is none }
  }
}

test "a run doesn't go on past the end of either address space" {
  var pages = PageTable.new()
  pages.map(0x1000, last_page)
  pages.map(0x2000, 0)
  pages.map(last_page, 0x5000)
  pages.map(0, 0x6000)
  expect pages.translate(0x1fff) == u64.max_value() and pages.translate(0x2000) == 0
  expect pages.translate(last_page) == 0x5000 and pages.translate(0) == 0x6000
}

type StrideBit = Int where 12 <= it < 64
type RunSize = Int where 1 <= it <= 48
data Run { place: Neighborhood, skip: RunSize, stride_bit: StrideBit, size: RunSize }

// A run that passes the end of the address space goes on from 0.
fn Run.pages(self) -> List<u64> {
  first = @place.start + 4096 * u64(@skip - 1)
  List.filled_by(@size, i => first +% (u64(i) <<% @stride_bit))
}

type Step = map(Run) | unmap(Run)
type Steps = List<Step> where it.size <= 24

test "runs of maps and unmaps agree with the model" (steps: Steps, frames: Frames) {
  var twins = Twins { frames }
  for step in steps {
    match step {
      :map(run) => for page in run.pages() { twins.map(page) }
      :unmap(run) => for page in run.pages() { twins.unmap(page) }
    }

    twins.compare_pages()
    twins.compare_repacked()
  }

  twins.compare_near_misses()
}

// Pages vary only in a few chosen bits, which gives both dense nodes and guards between them.
test "a table agrees with the model as it fills, churns and drains" (seed: u64, frames: Frames) {
  var rng = random.new(seed), twins = Twins { frames }, varying: u64 = 0
  for _ in 0..3 {
    varying |= u64((1 << rng.between(1, 4)) - 1) <<% rng.between(12, 63)
  }

  base = rng.next() & last_page

  for map_chance in [0.9, 0.5, 0.1] {
    for step in 0..400 {
      page = base ^ (rng.next() & varying)
      if rng.chance(map_chance) { twins.map(page) } else { twins.unmap(page) }
      if step % 40 == 0 { twins.compare_pages() }
    }
  }

  twins.compare_near_misses()
  for page in twins.model.keys() { twins.unmap(page) }
  twins.compare_pages()
}

// Stretches of adjacent pages come and go in either direction, so that leaves meet, merge and
// split.
test "stretches of adjacent pages agree with the model" (seed: u64, frames: Frames) {
  var rng = random.new(seed), twins = Twins { frames }
  base = Neighborhood.all[rng.below(4)].start
  room = 1 << rng.between(3, 9)
  for map_chance in [0.8, 0.2] {
    for _ in 0..25 {
      first = rng.below(room)
      numbers = List.filled_by(rng.between(1, 1 << rng.below(7)), n => u64(first + n))
      is_mapping = rng.chance(map_chance)
      for number in in_order(any_order(edit rng), numbers) {
        page = base +% number * 4096
        if is_mapping { twins.map(page) } else { twins.unmap(page) }
      }

      twins.compare_pages()
      twins.compare_repacked()
    }
  }

  twins.compare_near_misses()
}
