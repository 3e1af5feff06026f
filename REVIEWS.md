# Reviews

## 2027-01-07
I read the code, its claims and its guards, and imported the package into another project. I also ran over 90,000 random tables of 64 to a few million pages, in six layouts and at both ends of the address space, each with short cycles of maps and unmaps that were timed. Most were small. None panicked or returned a wrong frame.

**Bugs,** both now fixed:
1. Map 262,144 pages 64 KiB apart, and then 10,000 at random. Walks should stay short, and a rebuilt table would take about 4 steps to the first pages. It took 11, and 13 for a 20 GiB heap among 300,000 objects.
2. Map a page and unmap it. The table then has the same mappings as a new one, but a caller's `==` said that they differ.

**For the owner to decide** (all since answered, in NOTES.md and README.md):
- **Is a pause of 0.1 s for each million pages acceptable?** A rebuild happens within one call. Spreading it over many would make each translation do more work.
- **Must a hostile caller's maps stay fast?** With a million objects and about 40 pages placed above them, 14 levels rebuild in turn, and calls average 7 µs in place of 0.3. Making each level wait again after the one beneath it rebuilds would stop that, but nodes would widen later.
- **Will there be dense regions of 16 GiB?** With adjacent frames, 15 GiB takes no arena at all. 16 GiB takes 67 MB and one map of 80 ms, and 64 GiB takes 470 MB. That's within the bound. Splitting such a run into shorter runs, and not into pages, would avoid it.
- **Should `map` and `unmap` be proved never to panic?** About 80 guards aren't proved. I found no input that fails one.
