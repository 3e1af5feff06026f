// Limits the walks in tables that have a large crowd of objects, and then gain a smaller number
// around it. Each table is compared with one that was given the same pages in a random order.
import pagetable { PageTable, page_size }
import random
import ./support/order { Order, any_order }

const table_count = 60
const max_extra_steps = 3.0

fn main() {
  for seed in 0..table_count {
    var rng = random.new(u64(seed))
    first = rng.next() >> 13
    gap_bits = rng.between(2, 10)
    crowd = List.filled_by(rng.between(1 << 16, 1 << 18), n => {
      first + u64((n << gap_bits) + rng.below(1 << gap_bits))
    })

    reach = 1 << rng.between(gap_bits + 19, 52)
    others = List.filled_by(1 << rng.between(4, 14), _ => first ^ u64(rng.below(reach)))
    numbers =
      any_order(edit rng).arrange(crowd, edit rng) + any_order(edit rng).arrange(others, edit rng)

    extra_steps = mean_walk(numbers) - mean_walk(Order.shuffled.arrange(numbers, edit rng))
    if extra_steps > max_extra_steps {
      panic("with seed {seed}, walks take {extra_steps} more steps than they need to")
    }
  }
}

// Maps the pages with these numbers in turn, and returns the mean length of their walks.
fn mean_walk(numbers: [u64]) -> F64 {
  pages = numbers.map(number => number * page_size)
  var table = PageTable.new()
  for page in pages {
    if table.translate(page) is none { table.map(page, page) }
  }

  if pages.any(page => table.translate(page) != page) { panic("a page was lost") }
  F64(pages.sum(page => table.walk_length(page))) / F64(pages.size)
}
