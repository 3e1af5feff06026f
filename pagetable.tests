const last_page: u64 = 0xffff_ffff_ffff_f000

test "an empty table faults everywhere" (address: u64) {
  expect PageTable.new().translate(address) is none
}

test "an address keeps its offset in the page" {
  var pages = PageTable.new()
  pages.map(0x7f00_0000_1000, 0x5000)
  expect pages.translate(0x7f00_0000_1abc) == 0x5abc
  expect pages.translate(0x7f00_0000_0fff) is none and pages.translate(0x7f00_0000_2000) is none
}

test "both ends of both address spaces can be mapped" {
  var pages = PageTable.new()
  pages.map(0, last_page)
  pages.map(last_page, 0)
  expect pages.translate(0xfff) == u64.max_value() and pages.translate(last_page) == 0
}

test "a refused map changes nothing" {
  var pages = PageTable.new()
  pages.map(0x1000, 0x5000)
  pages.map(0x2000, 0x6000)
  before = copy pages
  expect pages.map(0x1000, 0x7000) fails :already_mapped(0x1000)
  expect pages.map(0x3001, 0x7000) fails :misaligned(0x3001)
  expect pages.map(0x3000, 0x7800) fails :misaligned(0x7800)
  expect pages == before
}

test "a refusal names the address" {
  expect "{Refusal.misaligned(0x3001)}" == "0x3001 isn't the start of a page"
  expect "{Refusal.already_mapped(0xa000)}" == "the page at 0xa000 is already mapped"
}

test "two pages are told apart by any one bit, and every other bit faults" {
  first: u64 = 0x1234_5678_9abc_d000
  second = first ^ (1 << each(12..64))
  var pages = PageTable.new()
  pages.map(first, 0x1000)
  pages.map(second, 0x2000)
  expect pages.translate(first) == 0x1000 and pages.translate(second) == 0x2000

  for bit in 12..64 {
    stray = first ^ (1 << bit)
    if stray != second { expect pages.translate(stray) is none }
  }
}
