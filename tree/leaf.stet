// Reads, grows, shrinks, merges and splits leaves.
import ./arena { Arena }
import ./entry { Entry, empty_entry, max_span, offset_bits, page_size }
import ./frames
import ./node

// One stray page can force a huge leaf to be split, and when it goes the pieces can merge again. So
// merging is paid for out of an allowance, which each map and unmap adds to. Without it the pages
// stay in nodes, which are slower and larger but need no splitting.
const allowance_per_change = 4

// The limit keeps a long quiet spell from paying for a long busy one.
pub fn earn_allowance(edit arena: Arena, page_count: Size) {
  arena.allowance =
    min(arena.allowance + allowance_per_change, allowance_per_change * (page_count + 16))
}

// Two pages make four slots half full.
const min_list_width = 2

// Returns the physical address, if a leaf maps the page that an address is in.
pub fn translate(arena: Arena, leaf: Entry, address: u64) -> u64? {
  if not leaf.is_list() { return leaf.translate(address) }
  if leaf.offset_of(address) is none { return none }
  (try frames.get(arena, leaf, address)) | (address % page_size)
}

// Adds a page if it comes right after a leaf's last, and they can be one leaf. Returns its new
// entry.
pub inline fn append(edit arena: Arena, leaf: Entry, page: u64, frame: u64) -> Entry? {
  span = leaf.span()
  if span == 0 or span == max_span or number(page) - number(leaf.start()) != span { return none }
  if leaf.is_list() and span < leaf.slot_count() and frames.can_hold(leaf, frame) {
    frames.put(edit arena, leaf, page, frame)
  } else if leaf.is_list() or number(frame) - number(leaf.first_frame()) != span {
    return merge(edit arena, [leaf, Entry.page(page, frame)])
  }

  leaf.with_span(span + 1)
}

// Whether a page misses a leaf's guard, and is too far away to share a leaf with it.
pub fn is_far(leaf: Entry, page: u64) -> Bool {
  distance = (number(page) - number(leaf.start())).abs()
  distance > max_span and (leaf.start() ^ page).bit_width() > leaf.top()
}

// Adds a page to a leaf wherever there's room for it, and returns the leaf's new entry.
pub fn add(edit arena: Arena, leaf: Entry, page: Entry) -> Entry? {
  if append(edit arena, leaf, page.start(), page.first_frame()) is some(longer) { return longer }
  start = min(leaf.start(), page.start())
  span = span_of(start, max(leaf.last_page(), page.start()))
  if span > max_span { return none }
  if not leaf.is_list() {
    return if continues(page, leaf) { Entry.run(start, span, page.first_frame()) } else { none }
  }

  if span > leaf.slot_count() { return none }
  list = if frames.can_hold(leaf, page.first_frame()) { leaf } else { unpack(edit arena, leaf) }
  frames.put(edit arena, list, page.start(), page.first_frame())
  list.spanning(start, span)
}

// This costs no allowance, since a list is only packed again by a merge.
fn unpack(edit arena: Arena, list: Entry) -> Entry {
  unpacked = frames.create(edit arena, list.start(), list.span(), list.width(), is_packed: false)
  move_pages(edit arena, list, unpacked)
  unpacked
}

// Whether both the pages and the frames of one run come right after another's.
fn continues(lower: Entry, upper: Entry) -> Bool {
  number(upper.start()) - number(lower.start()) == lower.span()
    and number(upper.first_frame()) - number(lower.first_frame()) == lower.span()
}

fn number(address: u64) -> Int { Int(address >> offset_bits) }
fn span_of(first_page: u64, last_page: u64) -> Int { number(last_page) - number(first_page) + 1 }

// Returns a run without one of its pages, if that's at one end and isn't the only one.
pub fn trimmed(run: Entry, page: u64) -> Entry? {
  if run.span() == 1 { return none }
  if page == run.start() { return part(run, 1, run.span()) }
  if page == run.last_page() { return run.with_span(run.span() - 1) }
  none
}

// Returns a list's entry without the holes at the ends of its span.
pub fn tightened(arena: Arena, list: Entry) -> Entry {
  var first = list.start(), last = list.last_page()
  while frames.get(arena, list, first) is none { first += page_size }
  while frames.get(arena, list, last) is none { last -= page_size }
  list.spanning(first, span_of(first, last))
}

// Returns what's left of a run before and after one of its pages. Either may be empty.
pub fn around(run: Entry, page: u64) -> (Entry, Entry) {
  before = number(page) - number(run.start())
  (part(run, 0, before), part(run, before + 1, run.span()))
}

fn part(run: Entry, from: Int, to: Int) -> Entry {
  if from == to { return empty_entry }
  offset = u64(from) * page_size
  Entry.run(run.start() + offset, to - from, run.first_frame() + offset)
}

fn page_count(arena: Arena, leaf: Entry) -> Int {
  if leaf.is_list() { frames.count(arena, leaf) } else { leaf.span() }
}

// Passes each of a leaf's pages in order, with its frame, and then releases the leaf.
fn drain(edit arena: Arena, leaf: Entry, accept: fn(edit Arena, u64, u64)) {
  for n in 0..leaf.span() {
    page = leaf.start() + u64(n) * page_size
    if translate(arena, leaf, page) is some(frame) { accept(edit arena, page, frame) }
  }

  if leaf.is_list() { frames.release(edit arena, leaf) }
}

fn move_pages(edit arena: Arena, leaf: Entry, list: Entry) {
  drain(edit arena, leaf, (edit into, page, frame) => frames.put(edit into, list, page, frame))
}

// Replaces a leaf with an entry for each of its pages.
pub fn split(edit arena: Arena, leaf: Entry, edit pages: List<Entry>) {
  drain(edit arena, leaf, (edit _, page, frame) => pages.push(Entry.page(page, frame)))
}

// Replaces leaves that are in order with one, if they make a run or a list that's at least half
// full, and the allowance covers it.
pub fn merge(edit arena: Arena, leaves: [Entry]) -> Entry? {
  first = leaves[0]
  span = span_of(first.start(), leaves[leaves.size - 1].last_page())
  if span > max_span or span > arena.allowance { return none }
  if is_one_run(leaves) {
    arena.allowance -= span
    return Entry.run(first.start(), span, first.first_frame())
  }

  width = max((span - 1).bit_width(), min_list_width)
  if not node.is_half_full(leaves.sum(leaf => page_count(arena, leaf)), width) { return none }
  arena.allowance -= span
  list = frames.create(edit arena, first.start(), span, width, leaves.all(has_low_frames))
  for leaf in leaves { move_pages(edit arena, leaf, list) }
  if not node.is_half_full(frames.count(arena, list), width) {
    panic("a new list is at least half full")
  }

  list
}

fn has_low_frames(leaf: Entry) -> Bool {
  if leaf.is_list() { return leaf.is_packed() }
  frames.is_low(leaf.first_frame() + u64(leaf.span() - 1) * page_size)
}

fn is_one_run(leaves: [Entry]) -> Bool {
  for at, leaf in leaves {
    if leaf.is_list() or (at > 0 and not continues(leaves[at - 1], leaf)) { return false }
  }

  true
}
