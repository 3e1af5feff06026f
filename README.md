# pagetable
This Stet package is a page table for very sparse 64-bit address spaces, such as those of a sandbox runtime that scatters small objects all over them. It maps pages of 4 KiB to frames and translates addresses. It can also map, list, move and unmap whole ranges, and find room for one.

An ordinary page table would fill such a space with nearly empty levels. Here each entry has a *guard*, a run of address bits that must match and is then skipped, so there are no empty levels. Nodes widen where pages are dense and narrow as they leave. They live in a simulated memory, the *arena*, which usually takes 6 to 30 bytes for each mapped page.

## Try it
Set `PAGETABLE` to the full path of the folder that this file is in, and then run these commands in an empty folder.

```sh
stet new . tool empty
stet add "$PAGETABLE" sandbox/pagetable
cat > src/main.stet <<'END'
import sandbox/pagetable { PageTable }

fn main() {
  var pages = PageTable.new()
  pages.map(0x7f00_0000_1000, 0x5000)

  physical = pages.translate(0x7f00_0000_1abc) else panic("it was just mapped")
  Console.print("0x{physical.hex(1)}")

  _ = pages.unmap(0x7f00_0000_1000)
  Console.print("{pages.translate(0x7f00_0000_1abc) is none}")

  // Find room for 8 GiB in the lowest 1 TiB, map it, move it, and then clear the whole space.
  slot = pages.find_gap(0, 1 << 28, 1 << 21) else panic("the table is empty")
  pages.map_range(slot, 1 << 21, 0x10_0000)
  _ = pages.move_range(slot, 1 << 21, 0x7f00_0000_0000)
  for extent in pages.unmap_range(0, 1 << 52) {
    Console.print("{extent.count} frames from 0x{extent.frame.hex(1)} are free")
  }
}
END
stet run
```

The program prints:

```text
0x5abc
true
2097152 frames from 0x100000 are free
```

## The calls
Pages and frames are given by their first addresses, which have 64 bits. A *range* is a first address and a count of pages, from 0 up, so 2^52 pages at 0 is the whole space. An `Extent { page, frame, count }` is adjacent pages that are mapped to adjacent, rising frames. Either may end exactly at the top of the address space, but nothing wraps around.

| Call | What it does |
|-|-|
| `map(page, frame)` | Maps a page. To give it another frame, unmap it first. Several pages may share a frame. |
| `unmap(page)` | Unmaps a page and returns its frame, or none if it wasn't mapped. |
| `translate(address)` | Returns the physical address, or none for a fault. |
| `map_range(start, count, frame)` | Maps a range to adjacent frames, given the first. |
| `list_range(start, count)` | Returns the range's mapped pages as extents, lowest first, each as long as it can be within the range. |
| `unmap_range(start, count)` | Unmaps whatever is mapped in the range, and returns what listing it would have. |
| `move_range(start, count, new_start)` | Moves each mapped page of the range to the same offset from `new_start`, with its frame, and returns how many there were. The range may have holes, overlap its new place, and be of any length. |
| `find_gap(start, count, gap_count)` | Returns the lowest address at which `gap_count` unmapped pages lie wholly inside the range, or none, as when the gap is longer than the range. A gap of 0 pages is at `start`. |
| `walk_length(address)` | Returns how many nodes and lists of frames a translation reads a slot from. |
| `page_count`, `arena_bytes()` | These give the number of mapped pages, and the arena's size with its free blocks. |

A call fails with the first of these refusals that applies, even if its count is 0, and then changes nothing.
1. `:misaligned` names the page or the range's first address, or else the frame or the new address.
2. `:too_long` names the range's first address. It means that a map has over 2^28 pages, or that the pages or frames would pass the top of the address space. For a move, that goes for both places, and for holes too.
3. `:already_mapped` names the lowest mapped page that a map covers, even if it has the same frame. For a move, it names the lowest mapped page in the new place that's outside the old range, even if that's under a hole, or the range has nothing mapped.

## Limits
- The table keeps no permissions, and doesn't track which frames are in use.
- Tables can't be compared with `==`, since two with the same mappings may be laid out differently. Compare their lists instead.
- One `map_range` maps at most 2^28 pages (`max_map_count`), which is 1 TiB.
- The arena never takes more than 128 bytes for each mapped page (`max_bytes_per_page`). It grows as it's needed, so a map is never refused for lack of room. The host's memory for it has some spare room, and a rebuild briefly takes 16 more bytes for each entry or page that it goes through.
- A *large* range, of over 64 pages, takes little room: 1 TiB takes under 10 KB. Each hole or replaced page adds up to about 2 KB, and so does a neighbor that touches it with other frames. A shorter range costs what its single pages would.
- A dense region of 16 GiB or more is too long for one entry. If it's mapped page by page, it takes 24 to 60 bytes a page, even if its frames are adjacent. With adjacent frames, 4,200,000 pages took 48 each. Map such a region as a range if you can.
- Most walks take a few steps. Pages that are placed to defeat widening can force 26, or a few more for a while, and no walk passes 52.
- One call may pause to resize, for about 0.1 s for each million pages. Mapping a large range in or beside a heap of single pages can cause that, several times if it's over 8 GiB, and may add a step to the heap's walks.
- Hostile placement can make the average call some 20 times slower than on scattered pages, or about 7 µs, however many holes or ranges there are.
- A hole in a large range takes about 15 µs. Holes and ranges may each take some tens of microseconds once there are tens of thousands of them, and so may ranges that are mapped side by side in rising order.
- A range call may take time for each page that it goes through, apart from unmapped ones and those of large ranges.
- A move takes about as long as unmapping the range and mapping each extent by hand, and leaves the same arena. It may take twice as long, plus one search of its new place.

## Speed
These are average nanoseconds a call with a million pages, which are translated and unmapped in random order. Adjacent pages have adjacent frames. They come from a busy shared machine, and vary by 2x or more with its load.

| Layout | map | translate | unmap | Mean walk | Longest | Bytes a page |
|-|-:|-:|-:|-:|-:|-:|
| One dense region | 13 | 2 | 110 | 0.0 | 0 | 0 |
| Single pages at random | 362 | 100 | 408 | 1.7 | 5 | 29 |
| Objects of 1 to 8 pages at random | 54 | 26 | 308 | 1.6 | 5 | 6 |
| Every other address bit zero | 314 | 393 | 995 | 10.0 | 10 | 28 |
| The same objects in a hash table | 50 | 83 | 133 | | | |

Mapping 1 TiB, cutting 1,000 guard pages out of it and unmapping it takes about 20 ms in all. Moving it with those holes takes about 50 ms.

## What's proved
These hold for every table that any maps, unmaps and moves can make, of pages or of ranges.
- **Every translation is right.** A new table faults everywhere. After `map` or `map_range`, each address in those pages translates to the same offset from the first frame. After `unmap` or `unmap_range`, each of them faults. Every other address answers as it did, and `page_count` changes by the number of pages that came or went. `unmap` returns what the page translated to.
- **A move keeps each translation and each hole, and loses no page.** Every address in the new place answers as its old one did, so a guard page still faults. The rest of the old range faults, and every other address answers as it did. The move returns the number of mapped pages that the range held, and `page_count` stays the same.
- **A list tells exactly what translates in its range,** lowest first, and no two of its extents could be one. `unmap_range` returns the same for the table as it was.
- **A gap holds no mapped page,** lies inside its range, and is the lowest that does. `find_gap` returns none only if there's none.
- **Only a bad call is refused.** A call fails exactly when one of the three refusals applies, and then changes nothing. Nor does an unmap that finds nothing, or a move that has no pages or goes to where it is.
- **The arena takes at most 128 bytes for each mapped page,** with its free blocks, and `page_count` is the number of those pages.
- **A node or a list of frames is at least half full when it's given its width.** A list is always over a quarter full, every node has at least two children, and `walk_length` is never over 52.
- **No call loops forever,** and `translate` never panics or allocates.

The proofs are about calls that return, and the arena can outgrow the host's memory. The half-full rule is claimed of the three functions that choose a width, `build.build`, `tree.insert_beside` and `leaf.merge`, so another that's added will need the same claim.

## What's only tested
- Calls other than `translate` don't panic, and tests are taken as enough for that. Their indexes, their overflows and a few of the tree's own assumptions are checked as they run. Generated calls are compared with a plain Map, and with a list of extents for ranges of up to 1 TiB.
- A refusal is of the right kind, and names the right address.
- Nodes and lists do widen and narrow, walks are short, and `walk_length` counts the steps that `translate` takes. The proofs would pass a table whose nodes all had two slots.
- Large rebuilds stay rare, and calls stay quick. The proofs put no limit on time.
- Large ranges stay small, with short walks, before and after a move. The proved bound would let 1 TiB take 32 GiB.
- `arena_bytes` counts every node and list, no block leaks, and the counts that tell a node when to resize are kept in step.

## Working on the package
Run these in this folder.

| To | Run |
|-|-|
| Prove the claims | `stet prove --thorough` |
| Run the tests and the scripts | `stet test --thorough --scripts` |
| Watch a table grow and shrink | `stet build demo/main.stet -o tmp/demo && tmp/demo` |
| Measure the times above | `stet build bench/main.stet -o tmp/bench && tmp/bench` |
| Time the life of a sandbox runtime | `stet build load/main.stet -o tmp/load && tmp/load consecutive` |

Each module begins by saying what it's for, and NOTES.md has the rules that a change has to keep.
- pagetable.stet has the public calls and their claims, and edits.stet carries them out.
- In tree/, start with entry.stet for the layout, tree.stet for the walk, rebuild.stet for how a node is resized, and waiting.stet for why that's rare.
- The proofs rest on the claim on `PageTable`, which tree/subtree.stet spells out. The lemmas are mostly in tree/proofs/. `ProofOnly` values cost nothing as the program runs.
- tests/ has the tests by subject, with their models in tests/models/. test/ has the scripts, which try large tables and limit their time.
