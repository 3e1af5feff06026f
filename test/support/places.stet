// The addresses and ranges that several tests and scripts use.
import pagetable { Extent, page_size }

pub const all_pages: u64 = 1 << 52
pub const last_page: u64 = 0xffff_ffff_ffff_f000
pub const heap_start: u64 = 0x100_0000_0000

// The longest range that one call can map, at an address that isn't round.
pub const tib_start: u64 = 0x7f12_3456_7000
pub const tib_pages: u64 = 1 << 28
pub const tib = Extent { page: tib_start, frame: 0x1000, count: tib_pages }

// Returns the first address of the page or the frame with this number.
pub fn address_of(number: Int) -> u64 { u64(number) * page_size }
