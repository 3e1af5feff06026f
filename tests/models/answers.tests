// A table's answers, in the form that both models give them.
import ../../pagetable { Extent, PageTable, Refusal }

pub fn extent(page: u64, frame: u64, count: u64) -> Extent { Extent { page, frame, count } }

pub fn append_extent(edit listed: List<Extent>, next: Extent) {
  if listed.last() is some(last)
      and next.page / 4096 == last.page / 4096 + last.count
      and next.frame / 4096 == last.frame / 4096 + last.count {
    listed[listed.size - 1].count += next.count
  } else {
    listed.push(next)
  }
}

pub fn try_to_map(edit pages: PageTable, range: Extent) -> Refusal? {
  pages.map_range(range.page, range.count, range.frame) catch refusal { return refusal }
  none
}

pub type Outcome = moved(u64) | refused(Refusal)

pub fn try_to_move(edit pages: PageTable, start: u64, count: u64, new_start: u64) -> Outcome {
  :moved(pages.move_range(start, count, new_start) catch refusal { return :refused(refusal) })
}
