// Ways to lay pages out in the address space, from the kindest to the most awkward.
import pagetable { page_size }
import random

pub type Layout = dense | falling | scattered | objects | fractal

// Returns the addresses of this many different pages, in the order that they're to be mapped.
pub fn Layout.pages(self, count: Int) -> List<u64> {
  base: u64 = 0x7f00_0000_0000
  match self {
    :dense => List.filled_by(count, n => base + u64(n) * page_size)
    :falling => List.filled_by(count, n => base - u64(n) * page_size)
    :scattered => random_runs(count, 1)
    :objects => random_runs(count, 8)
    :fractal => List.filled_by(count, n => spread_bits(u64(n)) * page_size)
  }
}

fn random_runs(count: Int, longest: Int) -> List<u64> {
  var pages = Set<u64>(), rng = random.new(1)
  while pages.size < count {
    start = rng.next().round_down(page_size)
    for n in 0..min(rng.between(1, longest), count - pages.size) {
      _ = pages.add(start +% u64(n) * page_size)
    }
  }

  pages.keys()
}

// Leaves a zero after each bit, so that no node can have more than eight slots.
fn spread_bits(n: u64) -> u64 {
  var spread: u64 = 0
  for bit in 0..n.bit_width() { spread |= ((n >> bit) & 1) << (2 * bit) }
  spread
}
