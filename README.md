# pagetable
A guarded page table for very sparse 64-bit address spaces, with 4 KiB pages. Each entry has a *guard*, a run of address bits that must match and is then skipped, so there are no empty levels. Nodes widen where pages are dense and narrow as they leave. They all live in a simulated arena, which never takes more than 128 bytes for each mapped page, and usually takes 30 to 50.

Add it to your project with `stet add PATH/TO/THIS/FOLDER sandbox/pagetable`.

```stet
import sandbox/pagetable { PageTable }

fn main() {
  var pages = PageTable.new()
  pages.map(0x7f00_0000_1000, 0x5000)

  physical = pages.translate(0x7f00_0000_1abc) else panic("it was just mapped")
  Console.print("0x{physical.hex(1)}")  // 0x5abc

  _ = pages.unmap(0x7f00_0000_1000)
  Console.print("{pages.translate(0x7f00_0000_1abc) is none}")  // true
}
```

| Call | What it does |
|-|-|
| `map(page, frame)` | Maps a page to a frame, each given by its first address. Fails with `:misaligned` or `:already_mapped`. |
| `unmap(page)` | Returns the page's frame, or none if it wasn't mapped. Fails with `:misaligned`. |
| `translate(address)` | Returns the physical address, or none for a fault. |
| `walk_length(address)` | Says how many nodes that translation reads a slot from. |
| `page_count`, `arena_bytes()` | How many pages are mapped, and the arena's size with its free blocks. |

The demo shows a table growing and shrinking: `stet build demo/main.stet -o tmp/demo && tmp/demo`.

## How it works
- **Entries** (tree/entry.stet) take 16 bytes. One XOR and two shifts both test the guard and find the slot, so a walk reads one entry at each level.
- **A node widens** when the wider one would be at least half full, and **narrows** when it's down to a quarter. One with a single child is replaced by that child.
- **Resizing** (tree/rebuild.stet) builds a subtree again from its pages. A node that was built over n pages then waits for n / 8 maps and unmaps beneath it, so that a few well-placed pages can't keep a large table rebuilding.
- **The arena** (tree/arena.stet) reuses free blocks, and the table is repacked into a new one whenever it would pass its bound.

## Speed
These are nanoseconds a call with a million pages, on one core of a shared machine. Pages are translated and unmapped in random order, so most of the time goes on cache misses. With 10,000 pages, a translation takes 5 to 25 ns. To measure your own machine, run `stet build bench/main.stet -o tmp/bench && tmp/bench`.

| Layout | map | translate | unmap | Mean walk | Longest | Bytes a page |
|-|-:|-:|-:|-:|-:|-:|
| One dense region | 68 | 55 | 294 | 1.0 | 1 | 33 |
| Single pages at random | 515 | 136 | 370 | 1.7 | 5 | 41 |
| Objects of 1 to 8 pages at random | 365 | 245 | 758 | 3.1 | 7 | 41 |
| Every other address bit zero | 784 | 515 | 1,419 | 10.0 | 10 | 52 |
| The same objects in a hash table | 57 | 86 | 212 | | | |

- The times for `map` and `unmap` are averages. The call that rebuilds a million scattered pages takes about 0.1 s.
- Pages that are placed to defeat widening can force a walk of 26 nodes, or more while nodes are waiting to be rebuilt. Each node uses at least one address bit, so no walk passes 52.
- The bound is on the arena. The host's list for it may have spare capacity, and a rebuild briefly keeps a list of its pages, at 16 bytes each.

## What's proved, checked and tested
**Proved,** for calls that return:
- A node's entry lets an address through exactly when every bit of its prefix matches, and then picks the slot that the index bits name.
- A page's entry answers for that page's 4,096 addresses and no others, with the right frame and offset. An empty entry answers for none.
- `map` is refused exactly when an address is misaligned or the page already translates, and `unmap` exactly when its address is misaligned. A refused call changes nothing, and nor does unmapping a page that faults.
- `unmap` returns what the page translated to, and `translate` never allocates.

**Checked on every call,** with a panic if a bug ever broke it:
- A node that's been made or resized is at least half full.
- The arena takes at most 128 bytes for each mapped page.

**Only tested:**
- The tree holds the right entries in the right slots, so that mapped pages translate and all other addresses fault. It's compared with a plain Map through generated maps and unmaps, and at every address that's one bit from a mapped page.
- Nodes do widen and narrow, walks are short, and resizing stays rare. test/large.stet tries a million pages in each layout.
- No call panics or loops forever.
