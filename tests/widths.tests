// When nodes and lists widen and narrow.
import random
import ../pagetable { expect_new_parts_half_full, root_child, root_slots }
import ../test/support/order { Order, any_order }
import ../tree/audit
import ./models/twins { Frames, Twins }
import ./numbers { Neighborhood, in_order, numbers_below }
import ./tables { Allowance, mapping }

test "a node widens with the page that would leave the wider one half full" {
  var pages = mapping([0, 4, 6])
  expect root_slots(pages) == 4
  pages.map(1 * 4096, 0)
  expect root_slots(pages) == 8
}

test "a child with an empty half doesn't pass for two" {
  // 0 and 3 make a node of four slots. When 3 has gone, 0 and 1 are both in its lower half.
  var pages = mapping([0, 3, 1, 8])
  _ = pages.unmap(3 * 4096)
  pages.map(12 * 4096, 0)
  expect root_slots(pages) == 4
}

test "a region that grows past its node widens it only if that's half full" {
  expect root_slots(mapping(numbers_below(63) + [64])) == 128
  expect root_slots(mapping(numbers_below(62) + [64])) < 128
}

test "a node narrows when it's down to a quarter full" {
  var pages = mapping(numbers_below(64))
  for number in reverse 17..64 { _ = pages.unmap(u64(number) * 4096) }
  expect root_slots(pages) == 64
  _ = pages.unmap(16 * 4096)
  expect root_slots(pages) == 16
}

test "a node narrows when a range unmap leaves it a quarter full" {
  var pages = mapping(numbers_below(4096))
  _ = pages.unmap_range(1025 * 4096, 4096)
  expect root_slots(pages) == 4096
  _ = pages.unmap_range(16 * 4096, 4096)
  expect root_slots(pages) == 16
}

test "a dense region becomes one node, in whatever order it's mapped" {
  pages = mapping(in_order(each(Order.all), numbers_below(4096)))
  expect root_slots(pages) == 4096
  for number in numbers_below(4096) { expect pages.walk_length(number * 4096) == 1 }
}

test "each neighborhood gets its own width" {
  far: u64 = 1 << 40
  var pages = mapping(numbers_below(256) + [far, far + 2, far + 3])
  expect audit.slots(root_child(pages, 0)) == 256
  expect audit.slots(root_child(pages, root_slots(pages) / 2)) == 4

  for number in 8..256 { _ = pages.unmap(u64(number) * 4096) }
  expect audit.slots(root_child(pages, 0)) == 8
}

// Maps or unmaps a page, and expects each node or list that's new to be at least half full.
fn change(edit twins: Twins, page: u64, is_mapping: Bool, edit before: audit.Totals) {
  if is_mapping { twins.map(page) } else { twins.unmap(page) }
  expect_new_parts_half_full(twins.pages, edit before)
}

test "every node or list that a call makes or resizes is at least half full" (seed: u64) {
  var rng = random.new(seed), before = audit.Totals {}
  var twins = Twins { frames: each(Frames.all), pages: each(Allowance.all).table() }
  stride_bit = each(12, rng.between(12, 56))
  for map_chance in [0.9, 0.1] {
    for _ in 0..150 {
      page = u64(rng.below(1 << rng.between(1, 8))) << stride_bit
      change(edit twins, page, rng.chance(map_chance), edit before)
    }
  }
}

// A leaf counts for two slots while a width is being chosen, so long ones are the hard case.
test "nodes and lists over long leaves are at least half full too" (seed: u64, frames: Frames) {
  var rng = random.new(seed), twins = Twins { frames }, before = audit.Totals {}
  base = Neighborhood.all[rng.below(4)].start
  room = 1 << rng.between(4, 11)
  for map_chance in [0.9, 0.3] {
    for _ in 0..12 {
      first = rng.below(room)
      numbers = List.filled_by(rng.between(1, 1 << rng.below(7)), n => u64(first + n))
      is_mapping = rng.chance(map_chance)
      for number in in_order(any_order(edit rng), numbers) {
        change(edit twins, base +% number * 4096, is_mapping, edit before)
      }
    }
  }
}
