# Notes

## Open questions about the spec
- **What if an address differs from one mapped page in a guard bit, but is in another mapped page?** Taken literally, the spec has it fault. We take the rule to be about the walk: an address faults if it differs from any guard that its own walk meets. A mapped page never faults.
- **How large is a page?** The spec doesn't say. It's 4 KiB, and both virtual and physical addresses have 64 bits.
- **Which fixed multiple?** We chose 128 bytes for each mapped page, and count the arena's free blocks too.
- **How short is a short walk?** The spec gives no number, and its rule on widening allows no small one: the 27 pages numbered 0, 1, 4, 16 and so on can't be given a node of more than four entries, so one of them is always 26 nodes deep. Nodes that are waiting to be rebuilt can add a few steps to any table, and only maps and unmaps end that wait.
- **How much resizing is too much?** We limit its average cost, and not one call's, which can take 0.1 s for each million pages. Each map or unmap pays for rebuilding about eight leaves at each level above it, so a hostile caller can make calls some 20 times slower than those on scattered pages.
- **May one entry map several pages?** We take it that it may, as a superpage does. A leaf covers adjacent pages, and its guard is the bits that they share. A list of frames counts as a node for the rule on widening. A run has no slots, so that rule doesn't apply to it.

## Rules that must always hold
1. A mapped page translates to the frame that I gave it, until I unmap it, whatever happens to other pages.
2. Every other address faults, even one that's a single guard bit away from a mapped page.
3. A node or a list widens only when the wider version would be at least half full.
4. The arena never takes more than 128 bytes for each page that's mapped now, however many were mapped before.
5. Walks stay short: nodes widen where my pages are dense, and no walk visits a node that has nothing to choose between.
6. A call that's refused changes nothing.
7. No pattern of maps and unmaps makes the table spend its time resizing (see the question above).

## Other rules
- Mapping a page that's already mapped is refused, even to the same frame. To move a page, unmap it first.
- Several pages may share a frame. The table keeps no permissions, and doesn't track which frames are in use.
- If both of `map`'s addresses are misaligned, the refusal names the page.
- The arena grows as it's needed, so `map` is never refused for lack of room. An empty table's arena takes no bytes. The root's entry isn't in the arena, so a table that's a single run may take none either, and its walks have a length of 0.
- A node stops widening at 2^31 slots. Further pages go in nodes beneath or beside it.
- A leaf spans less than 16 GiB. A larger dense region goes in a node, and may take an entry for each page.
- Two leaves that each have a guard share a node of two slots, though four would be half full.
- A table's shape, and so its walk lengths and its size, can depend on the order in which pages came and went, and on their frames.
