// A page table for very sparse 64-bit address spaces.

pub module

import ./tree/entry { offset_bits }

pub const page_size: u64 = 1 << offset_bits
