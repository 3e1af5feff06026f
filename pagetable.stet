// A page table for very sparse 64-bit address spaces.

pub module

import ./tree/arena { Arena }
import ./tree/entry { Entry, address_of, empty_entry, number_of }
import ./tree/extents
import ./tree/model as models { Model, everywhere, mapped, page_limit }
import ./tree/ranges
import ./tree/repack { tidy, tidy_after_a_page }
import ./tree/search
import ./tree/solid
import ./tree/subtree { holds }
import ./tree/tree { Spot }
import ./tree/waiting { Changes }

part edits

pub const page_size: u64 = entry.page_size

// The most that `arena_bytes` can be for each mapped page, which is 128.
pub const max_bytes_per_page = repack.max_bytes_per_page

// The most pages that one `map_range` can map, which is 1 TiB.
pub const max_map_count: u64 = 1 << 28

// Adjacent pages that are mapped to adjacent, rising frames: `Extent { page, frame, count }`.
pub type Extent = extents.Extent

// Why a call was refused, with the address that was at fault.
pub type Refusal = misaligned(u64) | too_long(u64) | already_mapped(u64)

Refusal is Shown {
  fn text(self) -> Text {
    match self {
      :misaligned(address) => "0x{address.hex(1)} isn't the start of a page"
      :too_long(start) => "the range at 0x{start.hex(1)} is too long"
      :already_mapped(page) => "the page at 0x{page.hex(1)} is already mapped"
    }
  }
}

pub type PageTable {
  arena: Arena,
  root: Entry,
  pub readonly page_count: Size,
  // The frame that each page was given. It doesn't exist as the program runs.
  model: ProofOnly<Model>,
}
  claim holds(@arena, @root, @model, everywhere()) and @page_count == mapped(@model, 0, page_limit)
  claim @arena.bytes() <= 128 * @page_count

pub fn PageTable.new() -> PageTable {
  claim result.page_count == 0 and every address: u64 { result.translate(address) is none }

  proof models.mapped_is_zero_if_vacant(Model(), 0, page_limit)
  PageTable { arena: Arena {}, root: empty_entry, page_count: 0, model: proof_only(Model()) }
}

// Returns the physical address for a virtual one, or none if it faults.
pub inline fn PageTable.translate(self, address: u64) -> u64? {
  claim never allocates
  claim never panics
  claim terminates
  claim models.is_answer(result, @model.get(address >> 12), address)

  (try tree.walk(@arena, @root, address, @model)).translate(@arena, address, @model)
}

// Maps the page that starts at one address to the frame that starts at another.
pub fn PageTable.map(edit self, page: u64, frame: u64) fails Refusal {
  claim terminates
  claim fails == (page % 4096 != 0 or frame % 4096 != 0 or (old self).translate(page) is not none)
  claim if succeeds { @page_count == old @page_count + 1 } else { identical(self, old self) }
  claim if succeeds { @arena_bytes() <= 128 * @page_count }
  claim if succeeds {
    identical(@model, (old @model).with_entry(page >> 12, frame >> 12))
  }

  // The page's addresses translate to its frame's, and every other address answers as it did.
  claim if succeeds {
    every address: u64 {
      if page <= address < page + 4096 {
        @translate(address) is some(physical) and physical == frame + (address - page)
      } else {
        @translate(address) == (old self).translate(address)
      }
    }
  }

  check_aligned(page)
  check_aligned(frame)
  spot = tree.walk(@arena, @root, page, @model)
  if spot is some(end) and end.translate(@arena, page, @model) is not none {
    fail :already_mapped(page)
  }

  @map_page(spot, page, frame)
}

// Unmaps the page that starts at an address. Returns its frame, or none if it wasn't mapped.
pub fn PageTable.unmap(edit self, page: u64) -> u64? fails Refusal {
  claim terminates
  claim fails == (page % 4096 != 0)
  claim if succeeds { result == (old self).translate(page) }
  claim if succeeds and result is not none {
    @page_count == old @page_count - 1 and @arena_bytes() <= 128 * @page_count
  } else {
    identical(self, old self)
  }

  // The page's addresses fault, and every other address answers as it did.
  claim if succeeds {
    every address: u64 {
      @translate(address)
        == if page <= address < page + 4096 { none } else { (old self).translate(address) }
    }
  }

  check_aligned(page)
  spot = try tree.walk(@arena, @root, page, @model)
  frame = try spot.translate(@arena, page, @model)
  @unmap_page(spot, page)
  frame
}

// Maps a range to adjacent frames, given the first. It maps every page or none.
pub fn PageTable.map_range(edit self, start: u64, count: u64, frame: u64) fails Refusal {
  claim terminates
  claim succeeds
    == (is_range(start, count)
      and is_range(frame, count)
      and count <= 1 << 28
      and (old self).faults_all_over(start, count))
  claim if succeeds {
    @has_gained(old self, start, count, frame)
  } else {
    identical(self, old self)
  }

  claim if succeeds { @arena_bytes() <= 128 * @page_count }

  check_aligned(start)
  check_aligned(frame)
  if count > max_map_count or passes_the_top(frame, count) { fail :too_long(start) }
  (first, end) = page_numbers(start, count)
  if search.first_run(@arena, @root, first, end, @model, proof_only(everywhere())) is some(run) {
    prove @translate(run.start()) is not none
    fail :already_mapped(run.start())
  }

  @map_vacant(start, count, frame)
}

// Unmaps whatever is mapped in a range, and returns what `list_range` would have.
pub fn PageTable.unmap_range(edit self, start: u64, count: u64) -> List<Extent> fails Refusal {
  claim terminates
  claim fails == not is_range(start, count)
  claim if succeeds { (old self).is_listed_by(result, start, count) }
  claim if succeeds and not result.is_empty() {
    @page_count == old @page_count - result.sum(extent => extent.count)
      and @arena_bytes() <= 128 * @page_count
  } else {
    identical(self, old self)
  }

  // The range's addresses fault, and every other address answers as it did.
  claim if succeeds {
    every address: u64 {
      @translate(address)
        == if is_in(address, start, count) { none } else { (old self).translate(address) }
    }
  }

  (first, end) = page_numbers(start, count)
  removed = extents.list(@arena, @root, first, end, @model)
  if not removed.is_empty() {
    @unmap_all(first, end, Int(removed.sum(extent => extent.count)))
  }

  removed
}

// Moves each mapped page of a range to the same offset from a new address, with its frame, and
// returns how many there were. It's refused if its new place holds any page that isn't moving.
pub fn PageTable.move_range(edit self, start: u64, count: u64, new_start: u64) -> u64
    fails Refusal {
  claim terminates
  claim succeeds
    == (is_range(start, count) and is_range(new_start, count) and every address: u64 {
      not (old self).is_in_the_way(address, start, count, new_start)
    })

  claim if succeeds {
    result == mapped(old @model, start >> 12, (start >> 12) + count)
  }

  claim if fails or (succeeds and result == 0) or new_start == start { identical(self, old self) }
  claim @page_count == old @page_count and @arena_bytes() <= 128 * @page_count

  // Every address in the new place answers as its old one did. The rest of the range faults, and
  // every other address answers as it did.
  claim if succeeds {
    every address: u64 {
      @translate(address)
        == if is_in(address, new_start, count) {
          (old self).translate(start + (address - new_start))
        } else if is_in(address, start, count) {
          none
        } else {
          (old self).translate(address)
        }
    }
  }

  // A guard page still faults at its new place.
  claim if succeeds {
    every address: u64, moved: u64 {
      if is_in(address, start, count) and moved - new_start == address - start {
        (old self).translate(address) is not none or @translate(moved) is none
      }
    }
  }

  // No page that's outside the range is ever lost, or given another frame.
  claim every address: u64 {
    if not is_in(address, start, count) and (old self).translate(address) is not none {
      @translate(address) == (old self).translate(address)
    }
  }

  check_aligned(start)
  check_aligned(new_start)
  if passes_the_top(new_start, count) { fail :too_long(start) }
  (first, end) = page_numbers(start, count)
  distance = number_of(new_start) - first
  if @first_in_the_way(first, end, distance) is some(page) { fail :already_mapped(page) }

  moving = extents.list(@arena, @root, first, end, @model)
  moved_count = moving.sum(extent => extent.count)
  if moved_count == 0 or distance == 0 { return moved_count }

  @move_all(moving, first, end, distance)
  moved_count
}

// Returns the lowest mapped page in a range's new place, apart from the range's own.
fn PageTable.first_in_the_way(self, first: Int, end: Int, distance: Int) -> u64? {
  proved require models.can_shift(first, end, distance)
  claim if result is some(page) {
    page % 4096 == 0 and models.is_in_the_way(@model, page >> 12, first, end, distance)
  } else {
    every page: Int { not models.is_in_the_way(@model, page, first, end, distance) }
  }

  (low, high) = if distance > 0 {
    (max(first + distance, end), end + distance)
  } else {
    (first + distance, min(end + distance, first))
  }

  (try search.first_run(@arena, @root, low, high, @model, proof_only(everywhere()))).start()
}

// Returns the mapped pages of a range as extents, lowest first, each as long as it can be within
// the range.
pub fn PageTable.list_range(self, start: u64, count: u64) -> List<Extent> fails Refusal {
  claim terminates
  claim fails == not is_range(start, count)
  claim if succeeds { @is_listed_by(result, start, count) }

  (first, end) = page_numbers(start, count)
  extents.list(@arena, @root, first, end, @model)
}

// Returns the lowest address at which `gap_count` unmapped pages lie wholly inside a range, if any.
pub fn PageTable.find_gap(self, start: u64, count: u64, gap_count: u64) -> u64? fails Refusal {
  claim terminates
  claim fails == not is_range(start, count)
  claim if succeeds and result is some(gap) { @has_gap_at(gap, gap_count, start, count) }
  claim if succeeds {
    every other: u64 {
      if @has_gap_at(other, gap_count, start, count) { result is some(gap) and gap <= other }
    }
  }

  (first, end) = page_numbers(start, count)
  address_of(try search.first_gap(@arena, @root, first, end, gap_count, @model))
}

// Returns the number of nodes and lists that translating an address reads a slot from.
pub fn PageTable.walk_length(self, address: u64) -> Int {
  claim 0 <= result <= 52
  claim terminates

  tree.walk_length(@arena, @root, address, @model, proof_only(52))
}

// Returns the size of the arena, with its free blocks.
pub fn PageTable.arena_bytes(self) -> Int { @arena.bytes() }

fn check_aligned(address: u64) fails Refusal {
  if address % page_size != 0 { fail :misaligned(address) }
}

// Checks a range, and returns the number of its first page and of the one after its last.
fn page_numbers(start: u64, count: u64) -> (Int, Int) fails Refusal {
  check_aligned(start)
  if passes_the_top(start, count) { fail :too_long(start) }
  (number_of(start), number_of(start) + Int(count))
}

fn passes_the_top(start: u64, count: u64) -> Bool { count > page_limit - number_of(start) }

// Whether a range's addresses translate to its frames', and every other address answers as it did.
spec fn PageTable.has_gained(self, before: PageTable, start: u64, count: u64, frame: u64) -> Bool {
  @page_count == before.page_count + count and every address: u64 {
    if is_in(address, start, count) {
      @translate(address) is some(physical) and physical == frame + (address - start)
    } else {
      @translate(address) == before.translate(address)
    }
  }
}

// Whether extents tell exactly what translates in a range, lowest first, and no two could be one.
spec fn PageTable.is_listed_by(self, listed: [Extent], start: u64, count: u64) -> Bool {
  extents.are_apart(listed)
    and (every extent in listed {
      extent.page % 4096 == 0
        and start <= extent.page < extent.page + extent.count * 4096 <= start + count * 4096
        and every address: u64 {
          if is_in(address, extent.page, extent.count) {
            @translate(address) is some(physical)
              and physical == extent.frame + (address - extent.page)
          }
        }
    })
    and every address: u64 {
      if is_in(address, start, count) and @translate(address) is not none {
        any extent in listed { is_in(address, extent.page, extent.count) }
      }
    }
}

// Whether an address is mapped and isn't moving, and lies in a move's new place.
spec fn PageTable.is_in_the_way(
  self,
  address: u64,
  start: u64,
  count: u64,
  new_start: u64,
) -> Bool {
  @translate(address) is not none
    and not is_in(address, start, count)
    and is_in(address, new_start, count)
}

// Whether some pages lie wholly inside a range, and all their addresses fault.
spec fn PageTable.has_gap_at(self, gap: u64, gap_count: u64, start: u64, count: u64) -> Bool {
  gap % 4096 == 0
    and start <= gap
    and gap + gap_count * 4096 <= start + count * 4096
    and @faults_all_over(gap, gap_count)
}

spec fn PageTable.faults_all_over(self, start: u64, count: u64) -> Bool {
  every address: u64 {
    not is_in(address, start, count) or @translate(address) is none
  }
}

spec fn is_in(address: u64, start: u64, count: u64) -> Bool {
  start <= address < start + count * 4096
}

// Whether some pages or frames start at an aligned address, and stay within the address space.
spec fn is_range(start: u64, count: u64) -> Bool {
  start % 4096 == 0 and start + count * 4096 <= 1 << 64
}
