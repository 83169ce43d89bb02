# Reviews

## 2027-01-09, at 38798e6
**No bug found.**

### Tried, on the built program
- **Renumbering.** 4,000 symmetric and look-alike skeletons, each numbered 8 ways, and 86 polymers, dendrimers and large rings, each numbered twice. Every one that finished had a single code. Seven polymers of 2,200 atoms or more were stopped after 40 seconds for the two numberings.
- **Whole runs.** 600 random runs with a kit and two to four files, against a count written for this review. They mixed codes, `fill`, byte order marks, CR LF and names such as `molecule` and `x (f0 line 1)`. Cards apart from their codes, duplicates, misfits, boxes, places and exit codes all matched.
- **Files.** Links, pipes, a folder, a slow writer, a file replaced during the run, one cut short, one named 500 times with few file handles, and the program's own output. Names with control characters, direction marks, backslashes, bytes that aren't UTF-8, or 3,800 characters. Full or closed output, and stray Python modules and settings.
- **Edges and size.** Atom numbers from 0 to 2^63 - 1, UTF-16 and Latin-1 text, odd line breaks, and a ball that takes 0. 100,000 filled entries took 11 s, and an atom with 200,000 bonds took 1 s.

### For the owner to decide
None of these breaks a stated rule, but each could hurt an author. The first four follow from limits that README.md gives.
1. **A file that's cut short can give a false duplicate.** Take `molecule cyclohexane`, `fill`, `atoms C C C C C C` and `bonds 1-2 2-3 3-4 4-5 5-6 6-1`, and cut off ` 6-1`. With a kit it gets hexane's card, and is reported as the same as hexane, with no warning.
2. **Without a kit, a formula can pass as a code.** `code CH3CH3` gets a card for `CH1HC1`, with 2 C and 2 H, and exit code 0, because each 3 is a ring digit. `CH3CH2CH2CH3` passes too, and a kit refuses it.
3. **The duplicate list can be wrong to a chemist.** o-Xylene as `CC1=CC=CC=C1C` and as `CC1=C[C]C=CC=C1`, both filled, isn't reported, and is counted twice in the totals. Cis and trans 2-butene are reported, and counted once.
4. **One slow entry holds up every file, and nothing says which it is.** README.md's 64-atom example took 126 s. `C[C1C2CCC1CC2][C[C1CC1]C1CC1]`, repeated and then ended with `O` and filled, took 13 s for 12 repeats, 71 s for 14 and 263 s for 16 (595 atoms). Plain repeats are slow too, though only when huge: 300 of `CC[C1CCCCC1]` took 55 s. These were timed up to four at once. No molecule of a lesson's size with ordinary bonds was slow.
5. **A second `--kit` silently replaces the first.** `--kit a --kit b` never opens a, even if it's missing or would refuse an atom. An author who means to pool two kits gets box counts for b alone.

An entry that's split across two files is refused at the right line. That's the open question in NOTES.md, and I saw no harm in it.

## 2027-01-09, second review, at 6416943
**No bug found.** This one looked where the review above didn't. Its five points are still open.

### Tried, on the built program
- **Known counts,** with every entry numbered at random. The number of different codes was the published one each time: the alkanes up to C15 (4,347 of that size), C6H6 (217), connected skeletons of 8 atoms (11,117), the 12,500 ways to draw C60's double bonds (158), and C60 with two or three atoms replaced (23 and 303).
- **Other things that kits build.** 21 crystals, sheets, metal sandwiches, large rings and polymers of up to 1,162 atoms, each numbered 6 ways. Each had one code, and the slowest took about 3 s.
- **The command line.** `-`, `--`, empty arguments, `--kit` between files, and files named like options.
- **While it runs.** Ctrl-C and other signals, a pause of 75 s, a pager or standard input that waits two minutes, a kit from a slow pipe, a terminal, and closed or nonblocking streams. No run gave a partial report as a whole one.
- **Installing.** README.md's `stet release` in a fresh clone, whose report on 30,000 entries matched the draft build's. The draft build also ran moved, through a link, and with no environment.
- **Text and size.** No-break spaces, NUL, escapes, other scripts' digits, and 5,000 nested branches. A million small entries took 21 s and 1.2 GB.

### For the owner to decide
The first two fall under rule 6's exceptions in NOTES.md, but each gives a false duplicate with no warning, even with a kit.
1. **A code that's wrapped before a triple bond loses its end.** Take `molecule acetonitrile`, `fill`, `code CC` and then `#N` on the next line. That line is read as a comment, so the entry gets ethane's card, and is reported as the same as ethane.
2. **With `fill`, a formula or a SMILES string can pass a kit as another molecule.** `code HCN` is reported as the same as methylamine (`CN`). `code C[Se]C`, which is dimethyl selenide in SMILES, is reported as the same as ethaneselenol (`CCSe`), if the kit's Se takes 2.
3. **The mistake that's reported isn't always the earliest in the file,** though README.md says "first". A molecule is only checked as a whole once its entry has ended. So `molecule a`, `atoms C C`, `bonds 1-1`, `bonds x` reports line 4, and not the atom that's bonded to itself. An entry with a loose atom is also passed over if the next `molecule` line has a Latin-1 `é`. The second reader is written the same way, and the mistake that's reported is real.
4. **README.md's table of exit codes leaves out two cases.** If the program's .foreign folder is missing, it exits with 2, as for a mistake in the input. If its Python process is killed, it exits with 101. Both print a clear message and no cards.
