import random
import ../tests/numbers { spread_out }
import ./audit
import ./model { everywhere }

fn built(edit arena: Arena, page_numbers: [u64]) -> Entry {
  build(
    edit arena,
    page_numbers.map(number => Entry.page(number * 4096, 0)),
    proof_only(Model()),
    proof_only(everywhere()),
  )
}

fn root_slots(page_numbers: [u64]) -> Int {
  var arena = Arena {}
  built(edit arena, page_numbers).slot_count()
}

test root_slots {
  [0, 1]                    => 2
  [0, 2]                    => 2
  [0, 2, 4]                 => 4
  [0, 2, 4, 6]              => 8
  [0, 1, 2, 15]             => 4
  [0, 2, 4, 6, 8, 10, 12]   => 8
  [0, 1, 2, 3, 4, 5, 6, 15] => 16
  [0, 0xf_ffff_ffff_ffff]   => 2
}

fn prefixes_below(arena: Arena, tree: Entry) -> List<u64> {
  if tree.is_empty() { return [] }
  if not tree.is_node() { return [tree.start()] }
  List
    .filled_by(tree.slot_count(), slot => prefixes_below(arena, node.child(arena, tree, slot)))
    .flat_map(prefixes => prefixes)
}

// Counts the slots that these addresses would fill, in the slow and obvious way.
fn slots_filled(addresses: [u64], shift: Int) -> Int {
  Set.of(addresses.map(address => address >> shift)).size
}

fn expect_widest(arena: Arena, tree: Entry) {
  if not tree.is_node() { return }
  addresses = prefixes_below(arena, tree)
  expect 2 * slots_filled(addresses, tree.shift()) >= tree.slot_count()
  expect tree.shift() == 12
    or audit.is_leaf_pair(arena, tree)
    or slots_filled(addresses, tree.shift() - 1) < tree.slot_count()
  for slot in 0..tree.slot_count() { expect_widest(arena, node.child(arena, tree, slot)) }
}

type Spread = Int where 0 <= it <= 44

test "each node is the widest that's half full, in under 5 cells a page" (
  picks: List<(u8, Spread)>,
) {
  var numbers = picks.map(((number, spread)) => u64(number) << spread)
  numbers.push(0)
  numbers.sort()
  numbers.dedup()

  var arena = Arena {}
  root = built(edit arena, numbers)
  expect prefixes_below(arena, root) == numbers.map(number => number * 4096)
  expect audit.check(arena, root).cells * 16 == arena.bytes()
  expect arena.bytes() < 16 * 5 * numbers.size
  expect_widest(arena, root)
}

test "pages in pairs take two slots for each pair, and four for each node above" {
  var arena = Arena {}
  _ = built(edit arena, List.filled_by(64, n => spread_out(n)))

  // Of the 63 nodes, 32 are over two leaves, and 15 are over enough to need a cooldown and a
  // header.
  expect arena.bytes() == 16 * (2 * 32 + 4 * 31 + 15)
}

fn solid_run(first: Int, end: Int) -> Entry {
  Entry.run(u64(first) * 4096, end - first, u64(first) * 4096, is_solid: true)
}

test "a hole in a solid run takes 32 slots for each five bits, and no list" {
  // A hole at the edge of a slot needs no further bits.
  cases: List<(Int, List<Int>)> = [
    (0x5_4321, [16, 32, 32, 32]),
    (0x5_4320, [32, 32, 32]),
    (1 << 19, [2]),
  ]
  (hole, slots) = cases[each(0..3)]
  var arena = Arena { allowance: 1 << 30 }
  pieces = [solid_run(0, hole), solid_run(hole + 1, 1 << 20)]
  root = build(edit arena, pieces, proof_only(Model()), proof_only(everywhere()))
  totals = audit.check(arena, root)
  expect totals.pages == (1 << 20) - 1 and totals.lists.is_empty()
  expect totals.nodes.values().map(fill => fill.slots) == slots
}

test "solid runs that continue each other merge without an allowance" {
  var arena = Arena {}
  pieces = [solid_run(5, 1000), Entry.page(1000 * 4096, 1000 * 4096), solid_run(1001, 9000)]
  expect build(edit arena, pieces, proof_only(Model()), proof_only(everywhere()))
    == solid_run(5, 9000)
}

test "a node waits for the slots that solid runs take beneath it" (seed: u64) {
  var rng = random.new(seed), pieces = List<Entry>(), at = rng.below(1 << 40)
  for _ in 0..rng.between(2, 40) {
    end = at + rng.between(1, 1 << rng.below(22))
    pieces.push(solid_run(at, end))
    at = end + rng.below(1 << rng.below(12))
  }

  var arena = Arena {}
  root = build(edit arena, pieces, proof_only(Model()), proof_only(everywhere()))
  expect audit.check(arena, root).cells <= 100 * (node.wait_of(arena, root).cooldown + 1)
}
