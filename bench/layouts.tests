test "a layout has as many different pages as were asked for" {
  pages = each(Layout.all).pages(300)
  expect pages.size == 300 and Set.of(pages).size == 300
  expect pages.all(page => page % page_size == 0)
}
