// Grows, shrinks, merges and splits leaves.
import ./arena { Arena }
import ./entry { Entry, empty_entry, max_span, offset_bits, page_size }

// One stray page can force a huge leaf to be split, and when it goes the pieces can merge again. So
// merging is paid for out of an allowance, which each map and unmap adds to. Without it the pages
// stay in nodes, which are slower and larger but need no splitting.
const allowance_per_change = 4

pub fn earn_allowance(edit arena: Arena) { arena.allowance += allowance_per_change }

// Keeps a long quiet spell from paying for a long busy one.
pub fn limit_allowance(edit arena: Arena, page_count: Size) {
  arena.allowance = min(arena.allowance, allowance_per_change * (page_count + 16))
}

// Returns a leaf with one more page, or none if that would take more than a change to its ends.
pub fn with_page(leaf: Entry, page: Entry) -> Entry? {
  if leaf.span() == max_span { return none }
  if continues(leaf, page) {
    return Entry.run(leaf.start(), leaf.span() + 1, leaf.first_frame())
  }

  if continues(page, leaf) {
    return Entry.run(page.start(), leaf.span() + 1, page.first_frame())
  }

  none
}

// Whether both the pages and the frames of one run come right after another's.
fn continues(lower: Entry, upper: Entry) -> Bool {
  number(upper.start()) - number(lower.start()) == lower.span()
    and number(upper.first_frame()) - number(lower.first_frame()) == lower.span()
}

fn number(address: u64) -> Int { Int(address >> offset_bits) }

// Returns what's left of a run before and after one of its pages. Either may be empty.
pub fn around(run: Entry, page: u64) -> (Entry, Entry) {
  before = number(page) - number(run.start())
  (part(run, 0, before), part(run, before + 1, run.span()))
}

fn part(run: Entry, from: Int, to: Int) -> Entry {
  if from == to { return empty_entry }
  offset = u64(from) * page_size
  Entry.run(run.start() + offset, to - from, run.first_frame() + offset)
}

// Lists a leaf's pages in order, each with an entry of its own.
pub fn split(leaf: Entry, edit pages: List<Entry>) {
  for n in 0..leaf.span() { pages.push(part(leaf, n, n + 1)) }
}

// Returns one leaf with the pages of several that are in order, if they fit and it can be afforded.
pub fn merge(edit arena: Arena, leaves: [Entry]) -> Entry? {
  first = leaves[0]
  span = number(leaves[leaves.size - 1].last_page()) - number(first.start()) + 1
  if span > max_span or span > arena.allowance { return none }
  for at in 1..leaves.size {
    if not continues(leaves[at - 1], leaves[at]) { return none }
  }

  arena.allowance -= span
  Entry.run(first.start(), span, first.first_frame())
}
