// Times the table on several layouts of pages, beside a hash table. It takes the number of pages as
// an optional argument.
import pagetable { PageTable, page_size }
import random
import ./layouts { Layout }

fn main() -> u8 {
  count = page_count_argument() else {
    Log.line("usage: bench [PAGES]")
    return 2
  }

  Console.print("{count.with_commas()} pages, with times in ns a call")
  print_row("", ["map", "translate", "churn", "unmap", "mean walk", "longest", "B/page"])
  for layout in Layout.all { time_table(layout.name, layout.pages(count)) }
  time_hash_table(Layout.objects.pages(count))
  0
}

fn page_count_argument() -> Int? {
  match Env.args() {
    [] => 1_000_000
    [argument] => if argument.to_int() is some(count) and count > 0 { count } else { none }
    else => none
  }
}

fn time_table(name: Str, addresses: [u64]) {
  var pages = PageTable.new(), found = 0
  shuffled = in_random_order(addresses)
  map = time_each(addresses, page => pages.map(page, page))
  translate = time_each(shuffled, page => { found += Int(pages.translate(page) == page) })
  if found != addresses.size { panic("a page was lost") }

  walks = addresses.map(page => pages.walk_length(page))
  mean_walk = (F64(walks.sum()) / F64(walks.size)).to_fixed(2)
  bytes = pages.arena_bytes() / pages.page_count
  churn = time_each(shuffled, page => {
    _ = pages.unmap(page)
    pages.map(page, page)
  })

  unmap = time_each(shuffled, page => { _ = pages.unmap(page) })
  print_row(name, [map, translate, churn, unmap, mean_walk, "{walks.max() else 0}", "{bytes}"])
}

fn time_hash_table(addresses: [u64]) {
  var pages = Map<u64, u64>(), found = 0
  shuffled = in_random_order(addresses)
  map = time_each(addresses, page => { pages[page] = page })
  translate = time_each(shuffled, page => { found += Int(pages.get(page) == page) })
  if found != addresses.size { panic("a page was lost") }

  churn = time_each(shuffled, page => {
    _ = pages.swap_remove(page)
    pages[page] = page
  })

  unmap = time_each(shuffled, page => { _ = pages.swap_remove(page) })
  print_row("hash table", [map, translate, churn, unmap])
}

fn time_each<E>(addresses: [u64], call: fn(u64) fails E) -> Text fails E {
  start = Clock.monotonic()
  for address in addresses { call(address) }
  ((Clock.monotonic() - start).float_seconds() * 1e9 / F64(addresses.size)).to_fixed(0)
}

fn in_random_order(addresses: [u64]) -> List<u64> {
  var shuffled = copy addresses, rng = random.new(2)
  rng.shuffle(edit shuffled)
  shuffled
}

fn print_row(name: Str, cells: [Text]) {
  Console.print(name.pad_end(12) + cells.map(cell => cell.pad_start(11)).join(""))
}
