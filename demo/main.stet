// A sandbox scatters small objects over its address space, grows a dense heap, and frees them all.
import pagetable { PageTable, page_size }
import random

fn main() {
  var pages = PageTable.new(), rng = random.new(7)
  objects = List.filled_by(1000, _ => rng.next().round_down(page_size))
  heap = List.filled_by(16_384, n => 0x7f00_0000_0000 + u64(n) * page_size)

  map_all(edit pages, objects)
  report("1,000 scattered objects", pages, objects)
  map_all(edit pages, heap)
  report("and a 64 MiB heap", pages, heap)

  inside = heap[5] + 0x123
  print_translation(pages, inside)
  print_translation(pages, inside ^ (1 << 40))  // This differs in one bit of the heap's guard.

  for page in heap { _ = pages.unmap(page) }
  report("without the heap", pages, objects)
  for page in objects[10..] { _ = pages.unmap(page) }
  report("with 10 objects left", pages, objects[..10])
}

// Gives each page the next frame. Nothing has been unmapped yet, so the count says which that is.
fn map_all(edit pages: PageTable, addresses: [u64]) {
  for page in addresses { pages.map(page, u64(pages.page_count) * page_size) }
}

fn report(title: Str, pages: PageTable, sample: [u64]) {
  steps = F64(sample.sum(page => pages.walk_length(page))) / F64(sample.size)
  size = "{pages.page_count.with_commas()} pages in {pages.arena_bytes().with_commas()} bytes"
  Console.print("{title}: {size}, {steps.to_fixed(1)} steps a walk")
}

fn print_translation(pages: PageTable, address: u64) {
  outcome = if pages.translate(address) is some(physical) { "0x{physical.hex(1)}" } else { "fault" }
  Console.print("  0x{address.hex(1)} -> {outcome}")
}
