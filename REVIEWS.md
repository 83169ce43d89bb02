# Reviews

## 2027-01-09, at 38798e6
**No bug found.**

### Tried, on the built program
- **Renumbering.** 4,000 symmetric and look-alike skeletons, each numbered 8 ways, and 86 polymers, dendrimers and large rings, each numbered twice. Every one that finished had a single code. Seven polymers of 2,200 atoms or more were stopped after 40 seconds for the two numberings.
- **Whole runs.** 600 random runs with a kit and two to four files, against a count written for this review. They mixed codes, `fill`, byte order marks, CR LF and names such as `molecule` and `x (f0 line 1)`. Cards apart from their codes, duplicates, misfits, boxes, places and exit codes all matched.
- **Files.** Links, pipes, a folder, a slow writer, a file replaced during the run, one cut short, one named 500 times with few file handles, and the program's own output. Names with control characters, direction marks, backslashes, bytes that aren't UTF-8, or 3,800 characters. Full or closed output, and stray Python modules and settings.
- **Edges and size.** Atom numbers from 0 to 2^63 - 1, UTF-16 and Latin-1 text, odd line breaks, and a ball that takes 0. 100,000 filled entries took 11 s, and an atom with 200,000 bonds took 1 s.

### For the owner to decide
None of these breaks a stated rule, but each could hurt an author. The first four follow from limits that README.md gives.
1. **A file that's cut short can give a false duplicate.** Take `molecule cyclohexane`, `fill`, `atoms C C C C C C` and `bonds 1-2 2-3 3-4 4-5 5-6 6-1`, and cut off ` 6-1`. With a kit it gets hexane's card, and is reported as the same as hexane, with no warning.
2. **Without a kit, a formula can pass as a code.** `code CH3CH3` gets a card for `CH1HC1`, with 2 C and 2 H, and exit code 0, because each 3 is a ring digit. `CH3CH2CH2CH3` passes too, and a kit refuses it.
3. **The duplicate list can be wrong to a chemist.** o-Xylene as `CC1=CC=CC=C1C` and as `CC1=C[C]C=CC=C1`, both filled, isn't reported, and is counted twice in the totals. Cis and trans 2-butene are reported, and counted once.
4. **One slow entry holds up every file, and nothing says which it is.** README.md's 64-atom example took 126 s. `C[C1C2CCC1CC2][C[C1CC1]C1CC1]`, repeated and then ended with `O` and filled, took 13 s for 12 repeats, 71 s for 14 and 263 s for 16 (595 atoms). Plain repeats are slow too, though only when huge: 300 of `CC[C1CCCCC1]` took 55 s. These were timed up to four at once. No molecule of a lesson's size with ordinary bonds was slow.
5. **A second `--kit` silently replaces the first.** `--kit a --kit b` never opens a, even if it's missing or would refuse an atom. An author who means to pool two kits gets box counts for b alone.

An entry that's split across two files is refused at the right line. That's the open question in NOTES.md, and I saw no harm in it.
