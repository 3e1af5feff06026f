// Ways to number the pages of a test.
import random
import ../test/support/order { Order }
import ../test/support/places { all_pages }

pub fn numbers_below(count: Int) -> List<u64> { List.filled_by(count, n => u64(n)) }

// Puts each bit of a number four places from the next.
pub fn spread_out(n: Int) -> u64 {
  var spread: u64 = 0
  for bit in 0..6 { spread |= u64((n >> bit) & 1) << (4 * bit + 3) }
  spread
}

// A shuffle is the same each time.
pub fn in_order(order: Order, take numbers: List<u64>) -> List<u64> {
  var rng = random.new(2)
  order.arrange(numbers, edit rng)
}

// There are only a few neighborhoods, so that runs often overlap.
pub table Neighborhood | start: u64 {
  bottom               | 0
  astride_a_gib        | 0x3fff_0000
  astride_the_half     | 0x7fff_ffff_ffff_8000
  top                  | 0xffff_ffff_fffc_0000
}

// Returns a range of up to 256 pages, which starts within 2^reach pages of a neighborhood.
pub fn Neighborhood.any_range(self, reach: Int, edit rng: random.Rng) -> (u64, u64) {
  start = @start +% u64(rng.between(-(1 << reach), 1 << reach) + (1 << 52)) *% 4096
  (start, min(u64(rng.between(0, 1 << rng.below(9))), all_pages - start / 4096))
}
