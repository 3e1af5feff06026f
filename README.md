# pagetable
A guarded page table for very sparse 64-bit address spaces, with 4 KiB pages. Each entry has a *guard*, a run of address bits that must match and is then skipped, so there are no empty levels. Nodes widen where pages are dense and narrow as they leave. They all live in a simulated arena, which never takes more than 128 bytes for each mapped page, and usually takes 6 to 30. Whole ranges can be mapped, listed, moved, unmapped and searched for room, and one of 1 TiB takes under 10 KB.

Add it to your project with `stet add PATH/TO/THIS/FOLDER sandbox/pagetable`.

```stet
import sandbox/pagetable { PageTable }

fn main() {
  var pages = PageTable.new()
  pages.map(0x7f00_0000_1000, 0x5000)

  physical = pages.translate(0x7f00_0000_1abc) else panic("it was just mapped")
  Console.print("0x{physical.hex(1)}")  // 0x5abc

  _ = pages.unmap(0x7f00_0000_1000)
  Console.print("{pages.translate(0x7f00_0000_1abc) is none}")  // true

  // Find room for 8 GiB in the lowest 1 TiB, map it, move it, and then clear the whole space.
  slot = pages.find_gap(0, 1 << 28, 1 << 21) else panic("the table is empty")
  pages.map_range(slot, 1 << 21, 0x10_0000)
  _ = pages.move_range(slot, 1 << 21, 0x7f00_0000_0000)
  for extent in pages.unmap_range(0, 1 << 52) {
    Console.print("{extent.count} frames from 0x{extent.frame.hex(1)} are free")
  }
}
```

| Call | What it does |
|-|-|
| `map(page, frame)` | Maps a page to a frame, each given by its first address. Fails with `:misaligned`, naming the page if both are, or `:already_mapped`. |
| `unmap(page)` | Returns the page's frame, or none if it wasn't mapped. Fails with `:misaligned`. |
| `map_range(start, count, frame)` | Maps a range to adjacent frames, given the first. It maps every page or none, and at most 2^28 (`max_map_count`). |
| `list_range(start, count)` | Returns the range's mapped pages as extents, lowest first, each as long as it can be within the range. |
| `unmap_range(start, count)` | Unmaps whatever is mapped in the range, and returns what listing it would have. |
| `move_range(start, count, new_start)` | Moves each mapped page of the range to the same offset from `new_start`, with its frame, and returns how many there were. It moves all or none. The range may have holes, overlap its new place, and be of any length. |
| `find_gap(start, count, gap_count)` | Returns the lowest address at which `gap_count` unmapped pages lie wholly inside the range, or none. |
| `translate(address)` | Returns the physical address, or none for a fault. |
| `walk_length(address)` | Says how many nodes and lists that translation reads a slot from. |
| `page_count`, `arena_bytes()` | How many pages are mapped, and the arena's size with its free blocks. |

A *range* is a first address and a count of pages, from 0 up, so 2^52 pages at 0 is the whole space. An `Extent { page, frame, count }` is adjacent pages that are mapped to adjacent, rising frames. Range calls mix freely with the others. Each fails with the first of these that applies:
1. `:misaligned`, naming the range's first address, or else the frame or the new address.
2. `:too_long`, naming the range's first address, if its pages or frames would pass the top of the address space, at either place for a move, or a map has over 2^28 pages.
3. `:already_mapped`, for a map, naming the range's lowest mapped page. For a move, it names the lowest mapped page in the new place that's outside the old range, even if that's under a hole, or the range has nothing mapped.

These refusals apply even with a count of 0, though a range of 0 pages never has anything in its way. A range may end exactly at the top of the address space, and nothing wraps around, so an extent ends at the last frame. A gap of 0 pages is at the range's first address, and there's just no gap that's longer than its range.

Both virtual and physical addresses have 64 bits. Mapping a page that's already mapped is refused even for the same frame, so unmap it first to give it another. Several pages may share a frame. The table keeps no permissions, and doesn't track which frames are in use. The arena grows as it's needed, so a map is never refused for lack of room.

Tables can't be compared with `==`, since two with the same mappings may be laid out differently. Compare their lists instead.

The demo shows a table growing and shrinking: `stet build demo/main.stet -o tmp/demo && tmp/demo`.

## How it works
- **Entries** (tree/entry.stet) take 16 bytes. One XOR and two shifts both test the guard and find the slot, so a walk reads one entry at each level.
- **Leaves** (tree/leaf.stet) each cover a stretch of adjacent pages, which needn't start at a round address. If the frames are adjacent too, the leaf is a *run*, and its entry is all that it takes. Otherwise it's a *list* (tree/frames.stet), with a slot of 8 bytes for each page, or 4 if its frames are below 16 TiB. Most maps and unmaps change just one leaf, and no node.
- **A node or a list widens** when the wider one would be at least half full, and **narrows** when it's down to a quarter. A node with a single child is replaced by that child.
- **Resizing** (tree/rebuild.stet) builds a subtree again from its leaves. A node that was built over n leaves then waits for n / 8 changes to reach it. A node that's made above it meanwhile can be resized at once, but leaves it whole until it has seen as many changes itself. Likewise, each map and unmap pays for merging four pages into a leaf. So a few well-placed pages can't keep a large table rebuilding.
- **A range of over 64 pages** (tree/ranges.stet) is stored as *solid* runs (tree/solid.stet), which are never copied into a list or split into pages. They're cut where slots meet, and joined again when the cuts aren't needed. A node stops widening once they fill 16 of its slots, and narrows without waiting for one that would fill 128. A shorter range is mapped page by page.
- **Resizing around large ranges.** A hole takes up to about 100 cuts, which a rebuild has to make again. So a node waits one more change for every 32 cuts beneath it, and a call that makes cuts counts as several changes. A small node that's resized well above a range leaves the range's nodes whole.
- **A move** searches its new place for a page that's in the way. It then lists its range, unmaps it and maps each extent again, just as a caller would by hand.
- **Lists of extents and gaps** (tree/extents.stet, tree/search.stet) come from one search, for the first mapped page in a range. It passes over empty slots 512 or more at a time (tree/census.stet).
- **The arena** (tree/arena.stet, tree/pool.stet) reuses free blocks, and the table is repacked whenever it would pass its bound, or is mostly free.

## Speed
All times are from one core of a shared machine whose cache was busy, so most of the time goes on waiting for memory. They vary by 2x or more with the machine's load.

load/ plays the life of a sandbox runtime. It maps a 1 GiB heap and 200,000 small objects, translates 20 million addresses while it swaps 200,000 of the objects, and unmaps everything. The time and the peak memory include the caller's own work, and its 3 MB list of objects. To run it, use `stet build load/main.stet -o tmp/load && tmp/load consecutive`.

| Frames | Time | Peak memory | Arena |
|-|-:|-:|-:|
| Consecutive | 3.9 s | 14 MB | 6.9 MB |
| Shuffled within 64 GiB | 5.0 s | 22 MB | 12.3 MB |
| Scattered over 64 bits | 5.6 s | 34 MB | 17.8 MB |
| Any of them, with an entry for each page, as this table used to have | 6.4 to 7.8 s | 86 MB | 45.8 MB |

These are nanoseconds a call with a million pages, which are translated and unmapped in random order. Adjacent pages have adjacent frames. With 10,000 pages, a translation takes 2 to 25 ns. To measure your own machine, run `stet build bench/main.stet -o tmp/bench && tmp/bench`.

| Layout | map | translate | unmap | Mean walk | Longest | Bytes a page |
|-|-:|-:|-:|-:|-:|-:|
| One dense region | 13 | 2 | 110 | 0.0 | 0 | 0 |
| Single pages at random | 362 | 100 | 408 | 1.7 | 5 | 29 |
| Objects of 1 to 8 pages at random | 54 | 26 | 308 | 1.6 | 5 | 6 |
| Every other address bit zero | 314 | 393 | 995 | 10.0 | 10 | 28 |
| The same objects in a hash table | 50 | 83 | 133 | | | |

- The times for `map` and `unmap` are averages. The call that rebuilds a million scattered pages takes about 0.1 s. One that widens or splits a large leaf, or makes the first hole in a run that was mapped page by page, takes time for each of its pages. Pages that are placed to make one level after another rebuild over a million others can raise the average to 7 µs a call.
- A dense region of 16 GiB or more is too long for one leaf. If it's mapped page by page, it takes about 16 to 32 bytes a page, even if its frames are adjacent.
- Pages that are placed to defeat widening can force a walk of 26 nodes, or more while nodes are waiting to be rebuilt. Each node or list uses at least one address bit, so no walk passes 52.
- The bound is on the arena. The host's memory for it has spare room and 8 bytes for each 512 cells, and a rebuild briefly keeps 16 bytes for each leaf, and for each page of a leaf that it splits.

These are for ranges, and test/ranges.stet and test/cycles.sh run them all.

| Work | Time | Arena |
|-|-:|-:|
| Map 1 TiB, cut 1,000 guard pages out of it, and unmap it. No walk is over 6 | 20 ms | 1.5 MB |
| Unmap 1 TiB and map it again, among 200,000 objects | 40 µs | 6.3 MB |
| Move 2 TiB up by a page | 0.3 ms | 10 KB |
| Move 1 TiB that has 1,000 guard pages. No walk is over 7 | 50 ms | 1.4 MB |
| Find a gap of 16 pages among those objects | 0.1 µs | |
| Search and unmap a hole of a million pages in a list | 10 µs | |
| List a range of 500,000 pages that's next to a dense heap | 3 µs | |
| Map or unmap a page that's far from 1 TiB with 100 guard pages | 0.2 µs | 0.2 MB |

- A large range takes up to about 2 KB more for each hole or replaced page, before or after a move, and for a neighbor that touches it with other frames. A range with a hole every few pages takes about 20 bytes a page.
- A hole takes about 15 µs. Holes and ranges may each take some tens of microseconds once there are tens of thousands of them, and so may ranges that are mapped side by side in rising order, as a move's extents are.
- Single pages that come and go can be placed to resize the nodes that hold large ranges. The slowest cycles that a random search found took about 6 µs a call.
- A move takes about as long as unmapping the range and mapping each extent by hand, and leaves the same arena. Its only other work is one search of the new place, which can take a few microseconds if that's a large hole in a heap.
- Extents of 64 pages or fewer move page by page, so the arena grows most for a range with a hole every 60 pages or so. The most that was measured was 2.1 KB for each hole, or 2.6 KB with frames above 16 TiB.
- Mapping a large range next to a heap may rebuild the heap's node, at 0.1 s for each million pages, and add a step to its walks. That happens again only for a range that's several times as long, or once the node has widened again. One of over 8 GiB may rebuild it several times.
- Range calls take time for each page of a list that they go through, and a large range that's mapped into a list's hole splits that list.

## What's proved, checked and tested
**Proved,** for every table that any maps, unmaps and moves can make, of pages or of ranges:
- **Every answer is right.** A new table faults everywhere. After `map`, each address in the page translates to the same offset in its frame. After `unmap`, each of them faults. Either way every other address answers as it did before, whatever was resized, merged, split or repacked.
- **Only a bad call is refused.** `map` is refused exactly when an address is misaligned or the page already translates, and `unmap` exactly when its address is misaligned. A refused call changes nothing, and nor does unmapping a page that faults. `unmap` returns what the page translated to.
- **A range map or unmap changes just its own pages.** After `map_range`, each address in the range translates to the same offset from its first frame. After `unmap_range`, each of them faults. Every other address answers as it did, and `page_count` changes by the number of pages that came or went.
- **A move keeps each translation and each hole, and loses no page.** After `move_range`, every address in the new place answers as its old one did, so a guard page still faults. The rest of the old range faults, and every other address answers as it did. It returns the number of mapped pages that the range held, and `page_count` stays the same. A move to where the range is, or of no mapped pages, changes nothing.
- **`list_range` tells exactly what translates in its range,** lowest first, and no two of its extents could be one. `unmap_range` returns the same for the table as it was.
- **A gap holds no mapped page,** lies inside its range, and is the lowest that does. `find_gap` returns none only if there's none.
- **Only a bad range is refused.** A range call is refused exactly when it's misaligned or too long, or a map covers a mapped page, or a move's new place holds a mapped page that isn't moving. A refused call changes nothing.
- **The arena takes at most 128 bytes for each mapped page,** with its free blocks, and `page_count` is the number of those pages.
- **A node or a list of frames is at least half full when it's given its width,** whether it's new, wider or narrower. A list is always over a quarter full.
- **Every node has at least two children,** and `walk_length` is never over 52.
- `translate` never panics or allocates. It, the maps, the unmaps, `move_range`, `list_range`, `find_gap` and `walk_length` never loop forever.

These rest on the claim on `PageTable`, which every edit has to keep: each entry in the tree is well formed and in the right slot, each run stays within both address spaces, each list's ring and packing hold just its pages' frames, and no two blocks overlap. tree/subtree.stet says what that means, in the words of tree/model.stet and tree/ring.stet, and the lemmas are mostly in tree/proofs/. The `model` and the other `ProofOnly` values exist only for the proofs, and cost nothing as the program runs.

**Where the proofs stop:**
- They're about calls that return. Only `translate` is proved never to panic, and the arena can outgrow the host's memory.
- The bound is on what `arena_bytes` returns. That this counts every node and list is only tested.
- The half-full rule is claimed of the three functions that choose a width: `build.build`, `tree.insert_beside` and `leaf.merge`. Another that's added will need the same claim.
- They don't limit time, or ask for any widening. A table that rebuilt itself on every call would pass them, and so would one whose nodes all had two slots.
- They don't keep a large range small, before or after a move. The bound would let a range of 1 TiB take 32 GiB.
- They don't say which `Refusal` a call gives, which address it names, or that `walk_length` counts the steps that `translate` takes.

**Checked as it runs,** with a panic if a bug ever broke it: indexes, overflows, and a few of the tree's own assumptions, such as that a rebuild has some leaves. The bound on space and the half-full rule need no such check.

**Only tested:**
- `map` and `unmap` don't panic. The table is compared with a plain Map through generated maps and unmaps, with every kind of frame, and at every address that's one bit from a mapped page. test/sandbox.stet compares a checksum of the whole load's answers with the one from the earlier table.
- The range calls don't panic. They're compared with the same Map, and with a list of extents for ranges of up to 1 TiB.
- Large ranges stay small and quick, with short walks. test/ranges.stet tries them with guard pages, among 200,000 objects that are near or far, and inside a heap that was mapped page by page. It also moves them, and test/moves.stet times moves against those by hand. Drawn moves must leave just the arena that one by hand would, and a drawn range beside a drawn heap must take at most 400 runs.
- Pages that come and go stay quick beside large ranges. test/cycles.sh draws 300 tables of ranges and holes, and allows 16 µs a call.
- Nodes and lists do widen, nodes do narrow, and walks are short. test/large.stet tries a million pages in each layout. test/mixed.stet maps a 1 GiB heap before and after 200,000 objects, and then churns both. At the end of each stage, no walk is over 3 in the heap, or over 6 to an object. test/crowds.stet adds objects around 60 large crowds of others. In each, the mean walk is within 3 steps of what a random order gives.
- Large rebuilds stay rare, no block leaks, and a repacked table takes under 80 bytes a page.
- A node's count of its unguarded children is right. Its counts of solid runs are never too high. Those are only hints of when to resize.
- The refusals name the right address.
