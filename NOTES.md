# Notes

## Rules that must always hold
1. A mapped page translates to the frame that I gave it, until I unmap or move it, whatever happens to other pages.
2. Every other address faults, even one that's a single guard bit away from a mapped page. The guards that count are those that an address meets on its own walk.
3. A node or a list of frames widens only when the wider version would be at least half full. A run of adjacent frames has no slots, so this doesn't apply to it.
4. The arena never takes more than 128 bytes for each page that's mapped now, however many were mapped before. Its free blocks count too.
5. Walks stay short: nodes widen where my pages are dense, and no walk visits a node that has nothing to choose between.
6. A call that's refused changes nothing.
7. No pattern of maps, unmaps and moves, of pages or of ranges, makes the table spend its time resizing, on average, whether or not it holds large ranges.
8. A range map or unmap changes exactly the pages that the same single calls would. A page is the same whichever call mapped it, and the page count counts each one.
9. A range's list tells exactly what translates in it, as extents, lowest first, each as long as it can be within the range. Unmapping the range returns the same list.
10. A gap never holds a mapped page, and is the lowest that lies wholly inside its range.
11. No range call spends time on each unmapped page, or on each page of a large range that one call mapped, wherever it lies. Apart from resizing, none goes through the mappings outside its range, or for a move outside its two places, and finding a gap stops at its answer.
12. A large range stays small, with short walks, when other pages come and go around it, when either kind of unmap cuts scattered guard pages out of it, and after it has moved.
13. After a move, every address in the new place answers as its old one did, so a hole still faults. No mapped page outside the old range changes.

## Other rules
- A short walk has no number beyond README.md's bounds. The rule on widening allows no small one: of the 27 pages numbered 0, 1, 4, 16 and so on, one is always 26 nodes deep. Nodes that are waiting to be rebuilt can add a few steps to any table, and only maps and unmaps end that wait.
- A hole or a replaced page in a large range may take about 2 KB, before or after a move, and the 2.1 to 2.6 KB that were measured count as that. Holes and ranges may each take some tens of microseconds once there are tens of thousands of them. Pages that continue a large range, with the next frames, may be stored as part of it, and a hole among them then costs the same.
- A move may take twice as long as unmapping the range and mapping each extent by hand, plus one search of its new place. It needn't leave the arena any smaller than that would. So a moved extent of over 64 pages becomes a large range, however it was mapped, and a shorter one moves page by page, even if it was part of a large range.
- A node stops widening at 2^31 slots, and may stop once large ranges fill 16 of them. Further pages go in nodes beneath or beside it, which can add a step to their walks. A node narrows at once for a range that would fill 128 of its slots.
- Two leaves that each have a guard share a node of two slots, though four would be half full.
- One entry may map several adjacent pages, and its guard is the bits that they share. The root's entry isn't in the arena, so a table that's a single run may take no bytes, as an empty one does, and its walks have a length of 0.
- The arena also shrinks once over three quarters of it is free, if that's over 64 KiB.
- A table's shape, and so its walk lengths and its size, can depend on the order in which pages came and went, on their frames, and on which calls mapped them.
