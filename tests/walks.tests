// How long walks are.
import random
import ../test/support/order { Order }
import ./numbers { in_order, numbers_below }
import ./tables { mapping }

test "a walk stops at the guard that it misses" {
  pages = mapping([0, 2, 1 << 40])
  expect pages.walk_length(0) == 2
  expect pages.walk_length(1 << 30) == 1 and pages.walk_length(1 << 60) == 0
}

test "scattered pages are found in under two steps on average" {
  var rng = random.new(3)
  numbers = List.filled_by(5000, _ => rng.next() >> 12)
  pages = mapping(numbers)
  expect numbers.sum(number => pages.walk_length(number * 4096)) < 2 * numbers.size
}

test "pages at every power of two don't give a dense region a level for each" {
  var pages = mapping(numbers_below(4096))
  for number in in_order(each(Order.all), List.filled_by(40, n => u64(1) << (12 + n))) {
    pages.map(number * 4096, 0)
  }

  expect pages.walk_length(0) <= 26
}

test "objects far from a crowd of others don't make its walks long" {
  var rng = random.new(1)
  crowd = numbers_below(1 << 14).map(n => n * 16)
  pages = mapping(crowd + List.filled_by(1000, _ => rng.next() >> 12))
  for number in crowd { expect pages.walk_length(number * 4096) <= 3 }
}

test "pages at every power of four are the worst case for the rule on widening" {
  pages = mapping(in_order(each(Order.all), List.filled_by(26, n => u64(1) << (2 * n)) + [0]))
  expect pages.walk_length(0) == 26
}
