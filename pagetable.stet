// A page table for very sparse 64-bit address spaces.

pub module

import ./tree/arena { Arena }
import ./tree/entry { Entry, empty_entry }
import ./tree/leaf
import ./tree/model as models { Model, everywhere }
import ./tree/rebuild
import ./tree/tree

pub const page_size: u64 = entry.page_size

// The most that `arena_bytes` can be for each mapped page. A repacked table takes under 80, and the
// gap keeps repacking rare.
pub const max_bytes_per_page = 128

// Why a call was refused, with the address that was at fault.
pub type Refusal = misaligned(u64) | already_mapped(u64)

Refusal is Shown {
  fn text(self) -> Text {
    match self {
      :misaligned(address) => "0x{address.hex(1)} isn't the start of a page"
      :already_mapped(page) => "the page at 0x{page.hex(1)} is already mapped"
    }
  }
}

pub type PageTable {
  arena: Arena,
  root: Entry,
  pub readonly page_count: Size,
  // The frame that each page was given. It doesn't exist as the program runs.
  model: ProofOnly<Model>,
}

// The model can't be compared, and needn't be.
PageTable is Equal {
  fn equals(self, other: Self) -> Bool {
    @arena == other.arena and @root == other.root and @page_count == other.page_count
  }
}

pub fn PageTable.new() -> PageTable {
  PageTable { arena: Arena {}, root: empty_entry, page_count: 0, model: proof_only(Model()) }
}

// Returns the physical address for a virtual one, or none if it faults.
pub inline fn PageTable.translate(self, address: u64) -> u64? {
  claim never allocates

  leaf.translate(@arena, (try tree.walk(@arena, @root, address)).entry, address)
}

// Maps the page that starts at one address to the frame that starts at another.
pub fn PageTable.map(edit self, page: u64, frame: u64) fails Refusal {
  claim fails == (page % 4096 != 0 or frame % 4096 != 0 or (old self).translate(page) is not none)
  claim if succeeds { @page_count == old @page_count + 1 } else { identical(self, old self) }
  claim if succeeds { @arena_bytes() <= 128 * @page_count }

  check_aligned(page)
  check_aligned(frame)
  spot = tree.walk(@arena, @root, page)
  if spot is some(end) and leaf.translate(@arena, end.entry, page) is not none {
    fail :already_mapped(page)
  }

  @page_count += 1
  @model = proof_only(@model.with_entry(page >> 12, frame >> 12))
  leaf.earn_allowance(edit @arena, @page_count)
  if not (spot is some(end) and tree.insert_in_place(edit @arena, end, page, frame, @model)) {
    @insert(page, frame)
  } else if @is_too_large() {
    @tidy()
  }
}

// Unmaps the page that starts at an address. Returns its frame, or none if it wasn't mapped.
pub fn PageTable.unmap(edit self, page: u64) -> u64? fails Refusal {
  claim fails == (page % 4096 != 0)
  claim if succeeds { result == (old self).translate(page) }
  claim if succeeds and result is not none {
    @page_count == old @page_count - 1 and @arena_bytes() <= 128 * @page_count
  } else {
    identical(self, old self)
  }

  check_aligned(page)
  spot = try tree.walk(@arena, @root, page)
  frame = try leaf.translate(@arena, spot.entry, page)

  @page_count -= 1
  @model = proof_only(@model.without(page >> 12))
  leaf.earn_allowance(edit @arena, @page_count)
  if not tree.remove_in_place(edit @arena, spot, page) {
    @remove(page, proof_only(old @model))
  } else if @is_too_large() {
    @tidy()
  }

  frame
}

// Returns the number of nodes and lists that translating an address reads a slot from.
pub fn PageTable.walk_length(self, address: u64) -> Int { tree.walk_length(@arena, @root, address) }

// Returns the size of the arena, with its free blocks.
pub fn PageTable.arena_bytes(self) -> Int { @arena.bytes() }

fn PageTable.insert(edit self, page: u64, frame: u64) {
  @root = tree.insert(edit @arena, @root, Entry.page(page, frame), @model, proof_only(everywhere()))
  @tidy()
}

fn PageTable.remove(edit self, page: u64, model: ProofOnly<Model>) {
  @root = tree.remove(edit @arena, @root, page, model, proof_only(everywhere()))
  @tidy()
}

// Resizes the root if it's due, and keeps the arena within its bound. One repack does both.
fn PageTable.tidy(edit self) {
  claim not @is_too_large() and @page_count == old @page_count

  if @is_too_large() or rebuild.is_due(@arena, @root) {
    @root = rebuild.repack(edit @arena, @root, @page_count, @model)
    if @is_too_large() { panic("a repacked table takes under 80 bytes a page") }
  }
}

fn PageTable.is_too_large(self) -> Bool { @arena_bytes() > max_bytes_per_page * @page_count }

fn check_aligned(address: u64) fails Refusal {
  if address % page_size != 0 { fail :misaligned(address) }
}
