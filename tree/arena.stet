// The simulated memory that a table lives in.
import ./pool { Pool }

pub data Arena {
  // A node's slot takes two words.
  nodes: Pool<2> = Pool.new(),
  // A list's slot takes one.
  lists: Pool<1> = Pool.new(),
  // How many pages may be merged into leaves for now (see leaf.stet).
  allowance: Int = 0,
}

// Returns the arena's size, with its free blocks.
pub fn Arena.bytes(self) -> Int { @nodes.bytes() + @lists.bytes() }
