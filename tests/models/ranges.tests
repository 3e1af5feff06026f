// The model for ranges of any size, which works an extent at a time.
import random
import ../../pagetable { Extent, PageTable }
import ../../test/support/places { all_pages }
import ../numbers { Neighborhood }
import ./answers { Outcome, append_extent, extent }

// A Map can't hold ranges of up to 1 TiB, so their model is what's left of each, in order.
pub data Ranges { kept: List<Extent> = [] }

// Returns what lies among the pages numbered from `first` up to `end`.
pub fn Ranges.between(self, first: u64, end: u64) -> List<Extent> {
  var listed = List<Extent>()
  for range in @kept {
    low = max(first, range.page / 4096)
    high = min(end, end_of(range))
    if low < high {
      append_extent(
        edit listed,
        extent(low * 4096, range.frame + (low * 4096 - range.page), high - low),
      )
    }
  }

  listed
}

pub fn Ranges.replace(edit self, first: u64, end: u64, middle: List<Extent>) {
  @kept = @between(0, first) + middle + @between(end, all_pages)
}

// Moves the pages numbered from `first` up to `end`, and returns what the table should.
pub fn Ranges.move(edit self, first: u64, end: u64, new_first: u64) -> Outcome {
  moving = @between(first, end)
  var after = copy self
  after.replace(first, end, [])
  if after.between(new_first, new_first + (end - first)).first() is some(lowest) {
    return :refused(:already_mapped(lowest.page))
  }

  for range in moving {
    moved = Extent { ..range, page: new_first * 4096 + (range.page - first * 4096) }
    after.replace(moved.page / 4096, end_of(moved), [moved])
  }

  @kept = after.kept
  :moved(moving.sum(range => range.count))
}

pub fn Ranges.compare(self, pages: PageTable) {
  expect pages.list_range(0, all_pages) == @between(0, all_pages)
  expect pages.page_count == @kept.sum(range => range.count)
  for range in @kept {
    last = range.count * 4096 - 1
    expect pages.translate(range.page) == range.frame
    expect pages.translate(range.page + last) == range.frame + last
  }
}

// Returns a range of any size, which often starts or ends at or near the edge of an earlier one.
pub fn Ranges.any_range(self, edit rng: random.Rng) -> (u64, u64) {
  edges = @kept.map(range => range.page / 4096)
    + @kept.map(end_of)
    + [Neighborhood.all[rng.below(4)].start / 4096]
  count = rng.between(1, 1 << rng.between(0, 28))
  reach = if rng.chance(0.4) { 0 } else { 1 << rng.below(30) }
  near = Int(edges[rng.below(edges.size)]) + rng.between(-reach, reach) - count * rng.below(2)
  first = near.clamp(0, Int(all_pages) - count)
  (u64(first), u64(first + count))
}

fn end_of(stretch: Extent) -> u64 { stretch.page / 4096 + stretch.count }
