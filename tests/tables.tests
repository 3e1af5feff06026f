// The tables that tests start from.
import ../pagetable { PageTable, set_allowance }
import ../test/support/order { Order }
import ./numbers { in_order }

// A table that's out of allowance makes no lists, and its nodes have to follow the same rules.
pub type Allowance = usual | used_up

pub fn Allowance.table(self) -> PageTable {
  var pages = PageTable.new()
  if self == :used_up { set_allowance(edit pages, -(1 << 40)) }
  pages
}

// Maps every page to frame 0, so there are no runs. It tries both allowances.
pub fn mapping(page_numbers: [u64]) -> PageTable {
  var pages = each(Allowance.all).table()
  for number in page_numbers { pages.map(number * 4096, 0) }
  pages
}

pub fn mapping_in_step(page_numbers: [u64]) -> PageTable {
  var pages = PageTable.new()
  for number in page_numbers { pages.map(number * 4096, number * 4096) }
  pages
}

// It tries each order.
pub fn five_single_pages() -> PageTable {
  frame_numbers: [u64; 7] = [0, 8, 9, 0xa, 0x20, 0, 0x22]
  var pages = PageTable.new()
  for number in in_order(each(Order.all), [1, 2, 3, 4, 6]) {
    pages.map(number * 4096, frame_numbers[Int(number)] * 4096)
  }

  pages
}

pub fn one_range(start: u64, count: u64) -> PageTable {
  var pages = PageTable.new()
  pages.map_range(start, count, 0x1000)
  pages
}

pub fn toggle(edit pages: PageTable, page: u64) {
  if pages.unmap(page) is none { pages.map(page, page) }
}
