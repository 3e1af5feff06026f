# Reviews

## 2027-01-07
I read the code, its claims and its guards, and imported the package into another project. I also ran over 90,000 random tables of 64 to a few million pages, in six layouts and at both ends of the address space, each with short cycles of maps and unmaps that were timed. Most were small. None panicked or returned a wrong frame.

**Bugs,** both now fixed:
1. Map 262,144 pages 64 KiB apart, and then 10,000 at random. Walks should stay short, and a rebuilt table would take about 4 steps to the first pages. It took 11, and 13 for a 20 GiB heap among 300,000 objects.
2. Map a page and unmap it. The table then has the same mappings as a new one, but a caller's `==` said that they differ.

**For the owner to decide** (all since answered, in NOTES.md and README.md):
- **Is a pause of 0.1 s for each million pages acceptable?** A rebuild happens within one call. Spreading it over many would make each translation do more work.
- **Must a hostile caller's maps stay fast?** With a million objects and about 40 pages placed above them, 14 levels rebuild in turn, and calls average 7 µs in place of 0.3. Making each level wait again after the one beneath it rebuilds would stop that, but nodes would widen later.
- **Will there be dense regions of 16 GiB?** With adjacent frames, 15 GiB takes no arena at all. 16 GiB takes 67 MB and one map of 80 ms, and 64 GiB takes 470 MB. That's within the bound. Splitting such a run into shorter runs, and not into pages, would avoid it.
- **Should `map` and `unmap` be proved never to panic?** About 80 guards aren't proved. I found no input that fails one.

## 2027-01-08
I read the code and its claims, above all for ranges and moves. I ran over 21,000 random tables that mixed single pages, large ranges, guard pages and moves, timed short cycles of calls on each, and compared some of the larger moves with moves by hand. A million small moves at both ends of the address space each gave the right count or refusal. I also moved 1 TiB with up to a million guard pages, and shuffled and compacted 50,000 packed regions, with no sampled walk over 9. Nothing panicked or gave a wrong answer. Both bugs are about time, which I measured after `stet build`.

**Bugs,** both now fixed:
1. **A few single pages that come and go are hundreds of times slower if the table also holds large ranges, however far away.**
   - Input: `map_range(0x7f12_3456_7000, 1 << 28, 0)`, and unmap its page number `i * 2_500_000`, counted from its start, for i from 1 to 100. Then, 50,000 times, map the addresses `1 << 58`, `1 << 59` and `5 << 57` to frame 0, and unmap them in that order.
   - Right: well under a second, or a few at worst. With 100 single pages at the holes' addresses and no range, the same calls take 0.24 s. NOTES.md says that no pattern of calls makes the table spend its time resizing (rule 7), and that hostile placement may cost some 20 times, which README.md puts at 7 µs a call.
   - Seen: 53 s, or 175 µs a call, in a table of 176 KB. It took 51 s if the table held 100 ranges of 4 GiB instead, a page apart from that same address.
   - The pages needn't be chosen. In the first table, three new random pages in each round average 65 µs a call, and rounds of 100 average 27 µs, against 0.3 to 0.4 µs without the range.
2. **Moving a small range with a guard page into a hole in a heap takes thousands of times as long as by hand, and multiplies the arena.**
   - Input: map 4,000,000 adjacent pages singly from 0x100_0000_0000, page i to frame `2 * i * 4096`, and `unmap_range(0x100_0100_0000, 66)`. Then `map_range(0x7f00_0000_0000, 66, 0x10_0000_0000)`, `unmap(0x7f00_0002_1000)` and `move_range(0x7f00_0000_0000, 66, 0x100_0100_0000)`.
   - Right: about 10 µs, which is what unmapping the range and mapping its two extents takes. That leaves the arena at 17 MB. The ticket, NOTES.md and README.md all say that a move takes about as long as by hand.
   - Seen: 0.55 s, and an arena of 82 MB, which stays when the range moves out again. With a heap of 2^20 pages it's about 0.1 s, and 4 MB becomes 21. A range of 128 pages with a guard in the middle is much the same. Only the first move into the hole is slow.

**For the owner to decide** (both since answered, in NOTES.md and README.md):
- **Should a move be refused if a mapped page lies under one of its holes?** NOTES.md lets that page stay. Map 3 pages at 0x10000, unmap the middle one as a guard, and map another object at 0x21000. Moving the 3 pages to 0x20000 succeeds, and the guard's place no longer faults. Moving them back returns 3, and takes the other object to 0x11000.
- **How much may a move grow a large range that has evenly spaced guard pages?** Rule 12 says that it stays small, and README.md says that the arena may grow. 64 GiB at 0x100_0000_0000 with a guard every 256 pages goes from 2 MB to 45 MB when it moves up one page, though building it there takes 39 MB too. 16 GiB with a guard every 64 pages stays at 2 MB if it moves alone to another round address, but with 600,000 single pages in the same move, the table goes from 11 MB to 42 MB.

## 2027-01-08, second review
The code is the same as in the last review, so I looked elsewhere. I called the package from another project, and went through its unproved guards. I timed lists and gaps after different histories, grew regions up and down past 16 GiB, and filled guard pages again with their own frames or with others. I ran 2,530 random tables with regions of up to 4 million pages, at both ends of the address space and with frames on both sides of 16 TiB, each with timed cycles of calls. I also raced 704 moves against moves by hand, and compared the walks in 516 tables of mixed ranges with those that a random order gives. No mean walk was over about 2 steps longer, and the longest was 11. Nothing panicked or gave a wrong answer. Both bugs are about time, which I measured after `stet build`.

**Bugs,** both now fixed:
1. **Listing a large range, or finding a gap past it, takes time for each of its pages if it was mapped next to a dense heap.**
   - Input: map 4,200,000 adjacent pages singly from 0x100_0000_0000, lowest first, page i to frame `i * 4096`. Then `map_range(0x104_0164_0000, 500_000, 0x100_0000_0000)`, which starts where the heap ends. Call `find_gap(0x104_0164_0000, 1 << 28, 16)` 10,000 times, and then `list_range(0x104_0164_0000, 500_000)` as often.
   - Right: well under a second. Rule 11 in NOTES.md says that no range call spends time on each page of a large range that one call mapped, and these calls resize nothing. Each 10,000 take under 1 ms without the heap, and 22 ms if the range follows a heap of 4,100,000 pages.
   - Seen: 119 s for the gaps and 133 s for the lists, or 13 ms to return one extent. The answers were right. A list was as slow after 2 million maps and unmaps of a far-off page, and only sped up after about 19,000 in the heap itself.
   - It doesn't need 16 GiB. Map 1,050,000 pages from the same address, one in every three, and then a range of 200,000 at 0x103_010b_0000. Each of the two calls on that range then takes 2 ms.
2. **Moving a large range takes five times as long as by hand if evenly spaced pages in it have other frames, as they may after copy-on-write.**
   - Input: `map_range(0x7f12_3456_7000, 1 << 18, 0)`. For i from 0 to 8,191, unmap its page number `32 * i`, counted from its start, and map that page to frame `0x100_0000_0000 + i * 4096`. Then move the 2^18 pages up by a page, 100 times in a row.
   - Right: about 1.8 s, which is what unmapping the range and mapping each extent takes. The ticket, NOTES.md and README.md all say that a move takes about as long as by hand, or less.
   - Seen: 10 to 11 s, and the same if each move is by 1 TiB. Unlike in the last review's second bug, the table holds nothing else, and every move is slow. One move of 2^19 pages, with every 17th or 33rd replaced, took 9 or 10 times as long as by hand. If the pages are chosen at random, it's only 1.3 times.
   - Plain holes show it less. With every ninth page of 2^19 unmapped from that address, a move up by a page takes about three times as long as by hand, where README.md says up to about one and a half.

**For the owner to decide** (since answered, in NOTES.md and README.md):
- **May holes cost more once there are very many?** README.md gives up to about 15 µs each. Cutting 100,000 scattered guard pages out of 1 TiB averaged 42 µs. Mapping 30,000 ranges of 4 GiB, a page apart, averaged 48 µs, against 15 µs for 8,000.
