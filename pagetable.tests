// What the tests need to see inside a table. The tests themselves are in tests/, a file for each
// subject, and the models that they compare with are in tests/models/.
import ./tree/audit
import ./tree/node

// Expects every rule on the tree's structure, and returns what it holds.
pub fn audited(pages: PageTable) -> audit.Totals { audit.check(pages.arena, pages.root) }

// Whether two tables are alike in every cell, even the free ones.
pub fn is_laid_out_as(pages: PageTable, other: PageTable) -> Bool {
  pages.arena == other.arena and pages.root == other.root and pages.page_count == other.page_count
}

pub fn root_slots(pages: PageTable) -> Int { audit.slots(pages.root) }

pub fn root_child(pages: PageTable, slot: Int) -> Entry {
  node.child(pages.arena, pages.root, slot)
}

pub fn root_cooldown(pages: PageTable) -> Int { node.wait_of(pages.arena, pages.root).cooldown }

// Returns the cooldown of the last node on a mapped page's walk.
pub fn cooldown_above(pages: PageTable, page: u64) -> Int {
  spot = tree.walk(pages.arena, pages.root, page, pages.model) else panic("the page is mapped")
  node.wait_of(pages.arena, spot.parent).cooldown
}

// Returns how many runs a range call has to go through, among pages that are all mapped.
pub fn runs_in(pages: PageTable, first: Int, end: Int) -> Int {
  var runs = 0, at = first
  while search.first_run(pages.arena, pages.root, at, end, pages.model, proof_only(everywhere()))
      is some(run) {
    runs += 1
    at = min(run.end_number(), end)
  }

  runs
}

pub fn repack_now(edit pages: PageTable) {
  pages.root = repack.repack(edit pages.arena, pages.root, pages.page_count, pages.model)
}

pub fn set_allowance(edit pages: PageTable, allowance: Int) { pages.arena.allowance = allowance }

// Expects each node or list that's new since an earlier audit to be at least half full.
pub fn expect_new_parts_half_full(pages: PageTable, edit before: audit.Totals) {
  after = audited(pages)
  for key, fill in after.nodes { expect before.nodes.has(key) or fill.is_half_full() }
  for (list, fill) in after.lists {
    expect fill.is_half_full() or before.lists.any(((earlier, _)) => is_same_list(earlier, list))
  }

  before = after
}

// A list may have moved or been stretched, and still be the same one.
fn is_same_list(earlier: Entry, later: Entry) -> Bool {
  earlier.slot_count() == later.slot_count() and later.offset_of(earlier.start()) is not none
}
