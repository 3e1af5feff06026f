# Notes

## Open questions about the spec
- **May a move of very few extents take over twice as long as by hand?** It has to search its whole new place for a page in the way, which a move by hand doesn't. If that's a hole of a million pages in a heap, the search takes a few microseconds. The search stays, since a guard page must never be lost.

## Rules that must always hold
1. A mapped page translates to the frame that I gave it, until I unmap it, whatever happens to other pages.
2. Every other address faults, even one that's a single guard bit away from a mapped page.
3. A node or a list widens only when the wider version would be at least half full.
4. The arena never takes more than 128 bytes for each page that's mapped now, however many were mapped before. Its free blocks count too.
5. Walks stay short: nodes widen where my pages are dense, and no walk visits a node that has nothing to choose between.
6. A call that's refused changes nothing.
7. No pattern of maps, unmaps and moves, of pages or of ranges, makes the table spend its time resizing, on average, whether or not it holds large ranges.
8. A range map or unmap changes exactly the pages that the same single calls would. A page is the same whichever call mapped it, and the page count counts each one.
9. A range's list tells exactly what translates in it, as extents, lowest first, each as long as it can be within the range. Unmapping the range returns the same list.
10. A gap never holds a mapped page, and is the lowest that lies wholly inside its range. A gap of 0 pages is at the range's first address.
11. No range call spends time on each unmapped page, or on each page of a large range that one call mapped, wherever it lies. Apart from resizing, none goes through the mappings outside its range, or for a move outside its two places, and finding a gap stops at its answer.
12. A large range stays small, with short walks, when other pages come and go around it, when either kind of unmap cuts scattered guard pages out of it, and after it has moved.
13. After a move, every address in the new place answers as its old one did, so a hole still faults. That counts as unmapping the pages from their old place. No mapped page outside the old range changes.

## Other rules
- Pages are 4 KiB, and both virtual and physical addresses have 64 bits.
- The guard rule is about an address's own walk: it faults if it differs from any guard that it meets. A mapped page never faults.
- One entry may map several pages. A leaf covers adjacent pages, and its guard is the bits that they share. A list of frames counts as a node for the rule on widening. A run has no slots, so that rule doesn't apply to it.
- A short walk has no number beyond README.md's bounds. The rule on widening allows no small one: of the 27 pages numbered 0, 1, 4, 16 and so on, one is always 26 nodes deep. Nodes that are waiting to be rebuilt can add a few steps to any table, and only maps and unmaps end that wait.
- One call may pause to resize, for about 0.1 s for each million pages, and hostile placement may make calls some 20 times slower than those on scattered pages, however many holes or ranges there are.
- Holes and ranges may each take some tens of microseconds once there are tens of thousands of them.
- It's enough that tests, and not proofs, show that changes never panic.
- A large range has over 64 pages. A shorter one is mapped page by page, and costs what that does.
- A large range counts as small if it takes up to about 2 KB more for each hole or replaced page, before or after a move.
- A node may stop widening once large ranges fill 16 of its slots. Dense pages beside them widen in nodes beneath it, which adds a step to their walks. A node narrows at once for a range that would fill 128 of its slots, so mapping one beside a heap may pause to resize.
- A range may have 0 pages, and may end exactly at the top of the address space. Nothing wraps around, so an extent ends at the last frame.
- A range call gives the first refusal that applies, even with a count of 0: misaligned, then too long, then already mapped. Too long names the range's first address, and a map's already mapped names its lowest mapped page.
- If both of a map's addresses are misaligned, the refusal names the page. If both of a move's are, it names the range's first address.
- A move is too long if the range would pass the top of the address space at either place, even where only its holes would. It isn't limited to 2^28 pages.
- A move returns how many mapped pages its range held. The range may have holes, and may overlap its new place. Moving it to where it is, or with nothing mapped in it, changes nothing.
- A move is refused as already mapped if its new place holds any mapped page that's outside the old range, even under a hole, and even if the range has nothing mapped. It names the lowest such page. A move of 0 pages has nothing in its way.
- A move takes about as long as unmapping the range and mapping each extent again, and at most twice as long. It needn't leave the arena any smaller than that would.
- A moved extent of over 64 pages becomes a large range, however it was mapped. A shorter one moves page by page, even if it was part of a large range.
- Asking for a gap that's longer than its range isn't refused. There's just none.
- Mapping a page that's already mapped is refused, even to the same frame. To give a page another frame, unmap it first.
- Several pages may share a frame. The table keeps no permissions, and doesn't track which frames are in use.
- The arena grows as it's needed, so a map is never refused for lack of room. An empty table's arena takes no bytes. The root's entry isn't in the arena, so a table that's a single run may take none either, and its walks have a length of 0.
- A node stops widening at 2^31 slots. Further pages go in nodes beneath or beside it.
- A leaf spans less than 16 GiB. A larger dense region goes in a node, and if it was mapped page by page, it may take an entry for each page.
- Pages that continue a large range, with the next frames, may be stored as part of it, and a hole among them then costs what one in the range does.
- The arena also shrinks once over three quarters of it is free, if that's over 64 KiB.
- Two leaves that each have a guard share a node of two slots, though four would be half full.
- A table's shape, and so its walk lengths and its size, can depend on the order in which pages came and went, on their frames, and on which calls mapped them.
