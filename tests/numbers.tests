// Ways to number the pages of a test.
import random
import ../test/support/order { Order }

pub fn numbers_below(count: Int) -> List<u64> { List.filled_by(count, n => u64(n)) }

// Puts each bit of a number four places from the next.
pub fn spread_out(n: Int) -> u64 {
  var spread: u64 = 0
  for bit in 0..6 { spread |= u64((n >> bit) & 1) << (4 * bit + 3) }
  spread
}

// A shuffle is the same each time.
pub fn in_order(order: Order, take numbers: List<u64>) -> List<u64> {
  var rng = random.new(2)
  order.arrange(numbers, edit rng)
}
