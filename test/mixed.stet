// Limits the walks in a table that has a 1 GiB heap among 200,000 small objects: once it's been
// filled, after churn, and when most of the objects have gone.
import pagetable { PageTable, page_size }
import random
import ./support/order { Order }

const heap = Object { start: 0x7f3a_9c5e_7000, pages: 1 << 18 }
const object_count = 200_000
const longest_object = 8

data Object { start: u64, pages: Int }

fn Object.page(self, n: Int) -> u64 { @start + u64(n) * page_size }

// The objects are all over the address space, or in the 64 GiB around the heap.
table Spread | page_bits: Int {
  everywhere | 52
  nearby     | 24
}

// With scattered frames, most objects are lists, which add a step to their walks.
table Frames | mean_walk: F64 {
  in_step    | 2.0
  scattered  | 2.75
}

fn main() {
  for spread in Spread.all {
    for frames in Frames.all {
      for order in Order.all {
        for is_heap_first in [true, false] {
          var space = Space { spread, frames, order, is_heap_first }
          space.live()
        }
      }
    }
  }
}

type Space {
  spread: Spread,
  frames: Frames,
  order: Order,
  is_heap_first: Bool,
  table: PageTable = PageTable.new(),
  objects: List<Object> = [],
  rng: random.Rng = random.new(1),
}

fn Space.live(edit self) {
  if @is_heap_first { @map_heap() }
  for _ in 0..object_count { @add_object() }
  if not @is_heap_first { @map_heap() }
  @check_walks("once it's filled")

  for _ in 0..object_count {
    @drop_object()
    @add_object()
    page = heap.page(@rng.below(heap.pages))
    @unmap(page)
    @map(page)
  }

  @check_walks("after churn")

  while @objects.size > 200 { @drop_object() }
  @check_walks("when most objects have gone")
}

fn Space.map_heap(edit self) {
  pages = @order.arrange(List.filled_by(heap.pages, n => heap.page(n)), edit @rng)
  for page in pages { @map(page) }
}

fn Space.add_object(edit self) {
  room = 1 << @spread.page_bits
  first = (heap.start / page_size).round_down(u64(room))
  loop {
    start = (first + u64(@rng.below(room - longest_object))) * page_size
    object = Object { start, pages: @rng.between(1, longest_object) }
    if not @has_room_for(object) { continue }
    for n in 0..object.pages { @map(object.page(n)) }
    @objects.push(object)
    return
  }
}

fn Space.has_room_for(self, object: Object) -> Bool {
  for n in 0..object.pages {
    page = object.page(n)
    is_in_heap = heap.start <= page < heap.page(heap.pages)
    if is_in_heap or @table.translate(page) is not none { return false }
  }

  true
}

fn Space.drop_object(edit self) {
  object = @objects.swap_remove(@rng.below(@objects.size))
  for n in 0..object.pages { @unmap(object.page(n)) }
}

fn Space.frame_for(self, page: u64) -> u64 {
  match @frames {
    :in_step => page
    :scattered => page *% 0x9e37_79b9_7f4a_7c15
  }
}

fn Space.map(edit self, page: u64) { @table.map(page, @frame_for(page)) }

fn Space.unmap(edit self, page: u64) {
  if @table.unmap(page) != @frame_for(page) { panic("a page was lost in {@describe()}") }
}

// An ordinary page table takes six steps to reach any page in 64 bits.
fn Space.check_walks(self, moment: Str) {
  heap_walk = @longest_walk(heap)
  if heap_walk > 3 {
    panic("the heap has a walk of {heap_walk} {moment}, in {@describe()}")
  }

  walks = @objects.map(object => @longest_walk(object))
  longest = walks.max() else panic("some objects always stay")
  mean = F64(walks.sum()) / F64(walks.size)
  if longest > 6 or mean > @frames.mean_walk {
    panic("objects have walks of {mean}, and up to {longest}, {moment}, in {@describe()}")
  }
}

// A walk that faulted early would be short too, so this checks each page's answer.
fn Space.longest_walk(self, object: Object) -> Int {
  var longest = 0
  for n in 0..object.pages {
    page = object.page(n)
    if @table.translate(page) != @frame_for(page) { panic("a page was lost in {@describe()}") }
    longest = max(longest, @table.walk_length(page))
  }

  longest
}

fn Space.describe(self) -> Text {
  turn = if @is_heap_first { "first" } else { "last" }
  "the table with objects {@spread.name}, {@frames.name} frames and a {@order.name} heap {turn}"
}
