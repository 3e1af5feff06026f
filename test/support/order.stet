// The orders in which the tests and the scripts map their pages.
import random { Rng }

pub type Order = rising | falling | shuffled

pub fn Order.arrange(self, take numbers: List<u64>, edit rng: Rng) -> List<u64> {
  match self {
    :rising => numbers.sort()
    :falling => numbers.sort_with((a, b) => a > b)
    :shuffled => rng.shuffle(edit numbers)
  }

  numbers
}

pub fn any_order(edit rng: Rng) -> Order { Order.all[rng.below(Order.all.size)] }
