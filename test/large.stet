// Runs a million pages of each layout through the built package, which is too many for a plain
// test.
import pagetable { PageTable }
import ../bench/layouts { Layout }
import ./support/limits { check_bound }
import ./support/places { address_of }

const page_count = 1_000_000

fn main() {
  for layout in Layout.all { fill_and_drain(layout) }
  for frame_stride in [1, 2] {
    tease_a_dense_region(frame_stride, [2 << 20, 3 << 20, 5 << 19])
    tease_a_dense_region(frame_stride, [1 << 20, 3 << 20])
    tease_a_dense_region(frame_stride, [2 << 20])
    outgrow_a_leaf(frame_stride)
  }
}

table longest_walk(layout: Layout) -> Int {
  :dense     => 1
  :falling   => 2
  :scattered => 5
  :objects   => 7
  :fractal   => 10
}

fn fill_and_drain(layout: Layout) {
  var pages = PageTable.new()
  addresses = layout.pages(page_count)
  for n, page in addresses {
    pages.map(page, address_of(n))
    check_bound(pages)
  }

  for n, page in addresses {
    if pages.translate(page + 1) != address_of(n) + 1 { panic("{layout.name} lost page {n}") }
    if pages.walk_length(page) > longest_walk(layout) { panic("{layout.name} has a long walk") }
  }

  for n, page in addresses {
    if pages.unmap(page) != address_of(n) { panic("{layout.name} lost page {n} as it drained") }
    if pages.translate(page) is not none { panic("{layout.name} kept page {n}") }
    check_bound(pages)
  }
}

// If each round rebuilt the region, this would take hours, and not a second. A stride of 1 makes
// the region a run, and any other makes it a list.
fn tease_a_dense_region(frame_stride: Int, stray_numbers: [Int]) {
  strays = stray_numbers.map(n => address_of(n))
  var pages = PageTable.new()
  for n in 0..1 << 20 { pages.map(address_of(n), address_of(n * frame_stride)) }

  start = Clock.monotonic()
  for _ in 0..200_000 {
    for page in strays { pages.map(page, page) }
    for page in strays { _ = pages.unmap(page) }
    check_bound(pages)
    if Clock.monotonic() - start > 120s { panic("the table is spending its time resizing") }
  }
}

// A leaf spans just under 2^22 pages, and a region has to be able to pass that.
fn outgrow_a_leaf(frame_stride: Int) {
  count = (1 << 22) + 1000
  var pages = PageTable.new()
  for n in 0..count { pages.map(address_of(n + 77), address_of(n * frame_stride)) }
  for n in 0..count {
    if pages.walk_length(address_of(n + 77)) > 2 { panic("a huge region has a long walk") }
    if pages.unmap(address_of(n + 77)) != address_of(n * frame_stride) {
      panic("a huge region lost page {n}")
    }

    check_bound(pages)
  }
}
