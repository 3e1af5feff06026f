// A list of frames as it's laid out in the arena: one word for each slot, after a count of its
// pages if it has more than eight.
//
// The low bits of a page's number are its slot. So the slots form a ring, and the list's span can
// grow at either end without moving anything.
import ./arena { Arena }
import ./entry { Entry, Shape, Span, Width, offset_bits }
import ./pool { Pool }

// A slot is 0, or a frame with this bit set.
const present: u64 = 1

fn shape(width: Width) -> Shape { Shape { width, has_header: width > 3 } }

// Returns a list with no pages yet.
pub fn create(edit arena: Arena, start: u64, span: Span, width: Width) -> Entry {
  Entry.list(start, span, width, arena.lists.allocate(shape(width)))
}

pub fn release(edit arena: Arena, list: Entry) {
  arena.lists.release(list.block(), shape(list.width()))
}

// Returns a copy of a list that's in another pool.
pub fn move_in(edit arena: Arena, from: Pool<1>, list: Entry) -> Entry {
  block = arena.lists.copy_in(from, list.block(), shape(list.width()))
  Entry.list(list.start(), list.span(), list.width(), block)
}

pub fn count(arena: Arena, list: Entry) -> Int {
  if shape(list.width()).has_header { return Int(arena.lists.load(list.block() - 1)[0]) }
  var pages = 0
  for slot in 0..list.slot_count() {
    pages += Int(arena.lists.load(list.cell_of(slot))[0] & present)
  }

  pages
}

// Returns the frame for an address that's within a list's span, or none at a hole.
pub fn get(arena: Arena, list: Entry, address: u64) -> u64? {
  [word] = arena.lists.load(place(list, address))
  if word == 0 { none } else { word - present }
}

// Fills a hole.
pub fn put(edit arena: Arena, list: Entry, page: u64, frame: u64) {
  arena.lists.store(place(list, page), [frame | present])
  add_to_count(edit arena, list, 1)
}

// Leaves a hole.
pub fn clear(edit arena: Arena, list: Entry, page: u64) {
  arena.lists.store(place(list, page), [0])
  add_to_count(edit arena, list, -1)
}

fn add_to_count(edit arena: Arena, list: Entry, change: Int) {
  if shape(list.width()).has_header {
    arena.lists.store(list.block() - 1, [u64(count(arena, list) + change)])
  }
}

fn place(list: Entry, address: u64) -> Int { list.cell_of(list.low_bits(address >> offset_bits)) }
