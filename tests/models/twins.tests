// The model for pages and short ranges, which works a page at a time.
import ../../pagetable { Extent, PageTable, Refusal, audited, repack_now }
import ../../test/support/places { all_pages, last_page }
import ./answers { append_extent, extent, try_to_map, try_to_move }

// How frames are chosen. In step with the pages, they make runs whatever order the pages come in.
pub type Frames = all_zero | in_turn | in_step | in_step_mostly | scattered | around_16_tib

// A table beside the plainest model of one: a Map from each page to its frame.
pub data Twins {
  frames: Frames,
  pages: PageTable = PageTable.new(),
  model: Map<u64, u64> = Map(),
  turn: u64 = 0,
}

fn Twins.frame_for(edit self, page: u64) -> u64 {
  @turn += 1
  match @frames {
    :all_zero => 0
    :in_turn => @turn * 4096
    :in_step => page -% 0x5000  // Frames pass the end of their space, where pages don't.
    :in_step_mostly => if @turn % 16 == 0 { 0 } else { page }
    :scattered => (@turn *% 0x9e37_79b9_7f4a_7c15) & last_page
    :around_16_tib => (1 << 44) - (@turn * 7 % 23) * 4096  // A few are too high to be packed.
  }
}

pub fn Twins.map(edit self, page: u64) {
  frame = @frame_for(page)
  if @model.has(page) {
    expect @pages.map(page, frame) fails :already_mapped(_)
  } else {
    @pages.map(page, frame)
    @model[page] = frame
  }

  @compare_at(page)
}

pub fn Twins.unmap(edit self, page: u64) {
  expect @pages.unmap(page) == @model.swap_remove(page)
  @compare_at(page)
}

fn Twins.map_range(edit self, start: u64, count: u64) {
  frame = @frame_for(start)
  refusal: Refusal? = if frame / 4096 + count > all_pages {
    :too_long(start)
  } else {
    @extents_in(start, count).first().map(lowest => Refusal.already_mapped(lowest.page))
  }

  expect try_to_map(edit @pages, extent(start, frame, count)) == refusal
  if refusal is not none { return }
  for n in 0..count { @model[start + n * 4096] = frame + n * 4096 }
}

pub fn Twins.unmap_range(edit self, start: u64, count: u64) {
  expect @pages.unmap_range(start, count) == @extents_in(start, count)
  gone = @model.keys().filter(page => is_within(page, start, count))
  for page in gone { _ = @model.swap_remove(page) }
  for page in gone { @compare_at(page) }
}

// Moves a range of the model, a page at a time.
pub fn Twins.move_range(edit self, start: u64, count: u64, new_start: u64) {
  outcome = try_to_move(edit @pages, start, count, new_start)
  if new_start / 4096 + count > all_pages {
    expect outcome == :refused(:too_long(start))
    return
  }

  moving = @model.keys().filter(page => is_within(page, start, count)).sorted()
  var after = copy @model
  for page in moving { _ = after.swap_remove(page) }
  if after.keys().filter(page => is_within(page, new_start, count)).min() is some(lowest) {
    expect outcome == :refused(:already_mapped(lowest))
    return
  }

  for page in moving { after[new_start + (page - start)] = @model[page] }
  expect outcome == :moved(u64(moving.size))
  @model = after
  for page in moving { @compare_at(page) }
}

pub type Call = map_singly | unmap_singly | map_range | unmap_range | list_range | find_gap

pub fn Twins.call(edit self, call: Call, start: u64, count: u64) {
  match call {
    :map_singly => for n in 0..count { @map(start + n * 4096) }
    :unmap_singly => for n in 0..count { @unmap(start + n * 4096) }
    :map_range => @map_range(start, count)
    :unmap_range => @unmap_range(start, count)
    :list_range => expect @pages.list_range(start, count) == @extents_in(start, count)
    :find_gap => for gap_count in [0, 1, 2, 7, count / 2, count] {
      expect @pages.find_gap(start, count, gap_count) == @gap_in(start, count, gap_count)
    }
  }
}

fn Twins.compare_at(self, address: u64) {
  offset = address % 4096
  expect @pages.translate(address) == @model.get(address - offset).map(frame => frame + offset)
  expect @pages.page_count == @model.size
  expect @pages.arena_bytes() <= 128 * @model.size
}

pub fn Twins.compare_pages(self) {
  expect audited(@pages).pages == @model.size
  for page, _ in @model { @compare_at(page + 0xfff) }
}

// The gap between this and the bound is what keeps repacking rare.
pub fn Twins.compare_repacked(self) {
  var repacked = copy self
  repack_now(edit repacked.pages)
  expect repacked.pages.arena_bytes() < max(80 * @model.size, 1)
  repacked.compare_pages()
}

// Tries every address that's one bit away from a mapped page.
pub fn Twins.compare_near_misses(self) {
  for page, _ in @model {
    for bit in 0..64 { @compare_at(page ^ (1 << bit)) }
  }
}

// Lists a range of the model, a page at a time.
fn Twins.extents_in(self, start: u64, count: u64) -> List<Extent> {
  var listed = List<Extent>()
  for page in @model.keys().filter(key => is_within(key, start, count)).sorted() {
    append_extent(edit listed, extent(page, @model[page], 1))
  }

  listed
}

// Searches a range of the model, a page at a time.
fn Twins.gap_in(self, start: u64, count: u64, gap_count: u64) -> u64? {
  if gap_count == 0 { return start }
  var free: u64 = 0
  for n in 0..count {
    free = if @model.has(start + n * 4096) { 0 } else { free + 1 }
    if free == gap_count { return start + (n + 1 - free) * 4096 }
  }

  none
}

fn is_within(page: u64, start: u64, count: u64) -> Bool {
  page >= start and (page - start) / 4096 < count
}
