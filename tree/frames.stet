// A list of frames as it's laid out in the arena: its slots, after a count of its pages if it has
// more than eight.
//
// The low bits of a page's number are its slot. So the slots form a ring, and the list's span can
// grow at either end without moving anything. A slot is 0 at a hole, and otherwise holds its frame
// plus one. Most machines' frames are low enough for a list to be packed, with two slots in each
// word, and then a slot holds its frame's number plus one.
import ./arena { Arena }
import ./entry { Entry, Shape, Span, Width, offset_bits }
import ./pool { Pool }

const half_word: u64 = 0xffff_ffff

// Whether a frame fits in a packed list, as those below 16 TiB do, apart from the last.
pub fn is_low(frame: u64) -> Bool { frame >> offset_bits < half_word }

fn shape(width: Width, is_packed: Bool) -> Shape {
  Shape { width: width - Int(is_packed), has_header: width > 3 }
}

fn shape_of(list: Entry) -> Shape { shape(list.width(), list.is_packed()) }

// Returns a list with no pages yet.
pub fn create(edit arena: Arena, start: u64, span: Span, width: Width, is_packed: Bool) -> Entry {
  Entry.list(start, span, width, arena.lists.allocate(shape(width, is_packed)), is_packed)
}

pub fn release(edit arena: Arena, list: Entry) { arena.lists.release(list.block(), shape_of(list)) }

// Returns a copy of a list that's in another pool.
pub fn move_in(edit arena: Arena, from: Pool<1>, list: Entry) -> Entry {
  block = arena.lists.copy_in(from, list.block(), shape_of(list))
  Entry.list(list.start(), list.span(), list.width(), block, list.is_packed())
}

pub fn count(arena: Arena, list: Entry) -> Int {
  layout = shape_of(list)
  if layout.has_header { return Int(arena.lists.load(list.block() - 1)[0]) }
  var pages = 0
  for cell in list.block()..list.block() + layout.cells() {
    [word] = arena.lists.load(cell)
    pages += if list.is_packed() {
      Int(word & half_word != 0) + Int(word > half_word)
    } else {
      Int(word != 0)
    }
  }

  pages
}

// Returns the frame for an address that's within a list's span, or none at a hole.
pub inline fn get(arena: Arena, list: Entry, address: u64) -> u64? {
  slot = list.low_bits(address >> offset_bits)
  if not list.is_packed() {
    [word] = arena.lists.load(list.cell_of(slot))
    return if word == 0 { none } else { word - 1 }
  }

  half = arena.lists.load(list.cell_of(slot >> 1))[0] >> half_position(address) & half_word
  if half == 0 { none } else { (half - 1) << offset_bits }
}

// The slot's lowest bit would give the same answer, but only once the list's entry had been read.
fn half_position(address: u64) -> Int { 32 * Int(address >> offset_bits & 1) }

pub fn can_hold(list: Entry, frame: u64) -> Bool { not list.is_packed() or is_low(frame) }

// Fills a hole.
pub inline fn put(edit arena: Arena, list: Entry, page: u64, frame: u64) {
  require can_hold(list, frame)

  value = if list.is_packed() { frame >> offset_bits } else { frame }
  set_slot(edit arena, list, page, value + 1)
  add_to_count(edit arena, list, 1)
}

// Leaves a hole.
pub inline fn clear(edit arena: Arena, list: Entry, page: u64) {
  set_slot(edit arena, list, page, 0)
  add_to_count(edit arena, list, -1)
}

inline fn set_slot(edit arena: Arena, list: Entry, page: u64, value: u64) {
  slot = list.low_bits(page >> offset_bits)
  if list.is_packed() {
    cell = list.cell_of(slot >> 1)
    position = half_position(page)
    arena.lists.store(cell, [
      arena.lists.load(cell)[0] & ~(half_word << position) | value << position,
    ])
  } else {
    arena.lists.store(list.cell_of(slot), [value])
  }
}

inline fn add_to_count(edit arena: Arena, list: Entry, change: Int) {
  if shape_of(list).has_header {
    header = list.block() - 1
    arena.lists.store(header, [u64(Int(arena.lists.load(header)[0]) + change)])
  }
}
