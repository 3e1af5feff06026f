// How adjacent pages are stored, as runs and as lists.
import ../pagetable { PageTable, root_slots }
import ../test/support/order { Order }
import ../test/support/places { last_page }
import ./numbers { in_order, numbers_below }
import ./tables { mapping_in_step }

test "adjacent pages with adjacent frames need no node, wherever they start" {
  numbers = in_order(each(Order.rising, Order.falling), numbers_below(5000).map(n => n + 777))
  pages = mapping_in_step(numbers)
  expect pages.arena_bytes() == 0
  for number in numbers {
    expect pages.translate(number * 4096 + 5) == number * 4096 + 5
  }

  expect pages.translate(777 * 4096 - 1) is none and pages.translate(5777 * 4096) is none
}

test "a hole turns a run into a list, and the rest of its pages keep their frames" {
  var pages = mapping_in_step(numbers_below(1000))
  expect pages.unmap(500 * 4096) == 500 * 4096
  expect root_slots(pages) == 1024 and pages.translate(500 * 4096) is none
  for number in numbers_below(1000) {
    if number != 500 { expect pages.translate(number * 4096) == number * 4096 }
  }
}

test "adjacent pages with other frames make one list, wherever they start" {
  numbers = in_order(each(Order.rising, Order.falling), numbers_below(1000).map(n => n + 777))
  var pages = PageTable.new()
  for number in numbers { pages.map(number * 4096, number * 8192) }
  expect pages.root.is_list() and root_slots(pages) == 1024
  for number in numbers {
    expect pages.translate(number * 4096 + 5) == number * 8192 + 5
  }

  // These share their slots with mapped pages.
  expect pages.translate((777 + 1024) * 4096) is none and pages.translate(752 * 4096) is none
}

test "a list takes four bytes a slot until it's given a high frame" {
  var pages = PageTable.new()
  for number in numbers_below(8) { pages.map(number * 4096, (1 << 44) - 8192) }
  expect pages.root.is_packed()

  high = each(u64(1 << 44) - 4096, last_page)
  _ = pages.unmap(3 * 4096)
  pages.map(3 * 4096, high)
  expect not pages.root.is_packed()
  for number in numbers_below(8) {
    expect pages.translate(number * 4096) == if number == 3 { high } else { (1 << 44) - 8192 }
  }
}
