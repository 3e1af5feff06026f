// The life of a sandbox runtime: a dense heap, and small objects that come and go all over the
// address space.
import pagetable { PageTable, page_size }
import random

// A runtime may hand its frames out in order, or in any order from 64 GiB of memory. At worst,
// they're scattered over all 64 bits.
pub type Frames = consecutive | shuffled | scattered

const heap_start: u64 = 0x7f3a_9c5e_7000
const longest_object = 8
const translations_per_swap = 100

data Object { start: u64, pages: Int }

pub type Sandbox {
  pub readonly table: PageTable = PageTable.new(),
  // This sums up every answer that the table has given, so that two builds can be compared.
  pub readonly checksum: u64 = 0,
  pub readonly faults: Int = 0,
  frames: Frames,
  frames_used: u64 = 0,
  heap: Object,
  objects: List<Object> = [],
  rng: random.Rng = random.new(1),
}

pub fn Sandbox.new(frames: Frames, heap_pages: Int) -> Sandbox {
  Sandbox { frames, heap: Object { start: heap_start, pages: heap_pages } }
}

pub fn Sandbox.start(edit self, object_count: Int) {
  @map(@heap)
  for _ in 0..object_count {
    object = @map_new_object()
    @objects.push(object)
  }
}

// Translates addresses, and after every 100 swaps one object for a new one.
pub fn Sandbox.run(edit self, translations: Int) {
  for _ in 0..translations / translations_per_swap {
    for _ in 0..translations_per_swap {
      address = @any_address()
      if @table.translate(address) is some(physical) {
        @checksum = @checksum +% physical
      } else {
        @faults += 1
      }
    }

    victim = @rng.below(@objects.size)
    @unmap(@objects[victim])
    @objects[victim] = @map_new_object()
  }
}

pub fn Sandbox.stop(edit self) {
  while @objects.pop() is some(object) { @unmap(object) }
  @unmap(@heap)
}

fn Sandbox.any_address(edit self) -> u64 {
  percent = @rng.below(100)
  if percent < 30 { return @heap.address_by(@rng.next()) }
  inside = @objects[@rng.below(@objects.size)].address_by(@rng.next())

  // A lower bit might lead to another page of the same object.
  if percent < 95 { inside } else { inside ^ (1 << @rng.between(15, 63)) }
}

// Scales 64 random bits to an address in the object.
fn Object.address_by(self, bits: u64) -> u64 { @start + bits.mul_high(u64(@pages) * page_size) }

fn Sandbox.map_new_object(edit self) -> Object {
  page_number = @rng.below((1 << 52) - longest_object)
  object = Object { start: u64(page_number) * page_size, pages: @rng.between(1, longest_object) }
  @map(object)
  object
}

fn Sandbox.map(edit self, object: Object) {
  for n in 0..object.pages {
    frame = @next_frame()
    @table.map(object.start + u64(n) * page_size, frame)
  }
}

fn Sandbox.unmap(edit self, object: Object) {
  for n in 0..object.pages {
    frame = @table.unmap(object.start + u64(n) * page_size) else panic("a page was lost")
    @checksum = @checksum +% frame
  }
}

fn Sandbox.next_frame(edit self) -> u64 {
  @frames_used += 1
  match @frames {
    :consecutive => @frames_used * page_size
    :shuffled => (@frames_used * 0x9e_3779) % (1 << 24) * page_size
    :scattered => (@frames_used *% 0x9e37_79b9_7f4a_7c15).round_down(page_size)
  }
}
