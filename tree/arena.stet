// The simulated memory that a table lives in.
import ./model { Area }
import ./pool { Pool }

pub data Arena {
  // A node's slot takes two words.
  nodes: Pool<2> = Pool.new(),
  // A list's slot takes one.
  lists: Pool<1> = Pool.new(),
  // How many pages may be merged into leaves for now (see waiting.stet).
  allowance: Int = 0,
}

// Returns the arena's size, with its free blocks.
pub fn Arena.bytes(self) -> Int { @nodes.bytes() + @lists.bytes() }

// Whether over three quarters of the arena is free, and that's enough to be worth a repack.
pub fn Arena.is_mostly_free(self) -> Bool {
  free = @nodes.free_bytes() + @lists.free_bytes()
  free > 1 << 16 and 4 * free > 3 * @bytes()
}

// Whether every block is as it was, unless it's for some of these pages.
pub spec fn Arena.keeps_outside(self, before: Arena, area: Area) -> Bool {
  @nodes.keeps_outside(before.nodes, area) and @lists.keeps_outside(before.lists, area)
}

// Whether every block that's for some of these pages is as it was.
pub spec fn Arena.keeps_inside(self, before: Arena, area: Area) -> Bool {
  @nodes.keeps_inside(before.nodes, area) and @lists.keeps_inside(before.lists, area)
}

pub spec fn Arena.has_the_blocks_of(self, other: Arena) -> Bool {
  identical(@nodes, other.nodes) and identical(@lists, other.lists)
}
