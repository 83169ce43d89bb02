# molcode
Gives each model kit molecule one code, however its atoms were numbered. It also lists the balls and sticks for each model, and the molecules that were entered twice. It replaces the writer in the old Python module, legacy/kit_codes.py, and calls that module's reader to check every code.

## Running it
Building needs Python 3.11 or later, and a C compiler. Keep the whole of out/ together.

    stet release -o out/molcode
    out/molcode <<'END'
    molecule ethanol
    atoms C C O H H H H H H
    bonds 1-2 2-3 1-4 1-5 1-6 2-7 2-8 3-9

    molecule formaldehyde
    atoms C O H H
    bonds 1=2 1-3 1-4

    # From the old catalog
    molecule alcohol
    code O[C[C[H][H]H][H]H]H
    END

That prints:

    ethanol (line 1)
      code    HOC[H][H]C[H][H]H
      balls   2 C, 6 H, 1 O
      sticks  8, for 8 single bonds

    formaldehyde (line 5)
      code    HC[H]=O
      balls   1 C, 2 H, 1 O
      sticks  4, for 2 single bonds and 1 double bond

    alcohol (line 10)
      code    HOC[H][H]C[H][H]H
      balls   2 C, 6 H, 1 O
      sticks  8, for 8 single bonds

    3 molecules, 1 duplicate
      alcohol (line 10) is the same as ethanol (line 1)

`out/molcode FILE` reads a file in place of standard input. An entry is a `molecule` line, and then either `atoms` and `bonds` lines or one `code` line. Atoms are numbered from 1, hydrogens included, and `1-2`, `1=2` and `1#2` are single, double and triple bonds.

| Exit code | Meaning |
|-|-|
| 0 | There are no duplicates. |
| 1 | There are duplicates. |
| 2 | The input has a mistake, or can't be read. No card is printed. |
| 3 | The output couldn't be written. |
| 4 | The old reader didn't recover a molecule from its new code, which is a bug. No card is printed. |

## The notation
Each atom is bonded to the one before it, with `=` for a double bond and `#` for a triple: `HC#N`. Square brackets hold a branch: `HN[H]H`. A digit opens a ring, the same digit closes it, and it can then be used again: `C1CC1N1NN1`. The top of legacy/kit_codes.py has the details.

## How sure it is
**Checked on every run.** The old reader recovers exactly the same atoms and bonds from every new code. It's proved that no card can be made without passing that check, and that the check passes exactly when the reader found the same molecule, with its atoms in the order that the writer gave. That the writer and the reader always agree is only tested.

**Proved,** for every run that doesn't crash or go on forever.
- Two cards count as duplicates exactly when their codes are equal. Their molecules then have the same atoms and connections, which rests on the check above and on one that the reader read both codes alike. Printing the list of duplicates and choosing the exit code are only tested.
- Renumbering a molecule changes no atom's rank, whether at first or after the same atom is chosen to break a tie. Nor does it change which atoms are in the next tie to be broken. The proof stops there, short of the code itself.
- Atoms and bonds are accepted as a molecule exactly when there's an atom, each bond joins two different atoms that exist, no bond is given twice, and all the atoms are in one piece. The molecule has just those atoms and bonds.
- A word that's accepted as a bond is just its two numbers and its sign. An entry's molecule is made from all the atoms and bonds that were collected from its lines, or else from its only code. Collecting them is only tested.
- A model gets one ball for each atom, and one, two or three sticks for each single, double or triple bond. Each element's balls are counted once, and the text about sticks gives their total and the number of each kind of bond. Writing the balls' counts out as text, and putting both on the right card, are only tested.

**Only tested.**
- Renumbering never changes a code, so no duplicate is missed. What the proof leaves out is the search through the ties, its skipping of repeats, the ties that it leaves between identical branches, and the writer. The tests cover every skeleton of up to 7 atoms, random molecules against a search of all numberings, and cages of up to 80 atoms whose unlike atoms look alike.
- A molecule keeps its code from one release to the next. About 90,000 entries' codes are pinned, in test/kept_codes.py and src/canonical.tests.
- A damaged file is read as just what it says, or refused at the line of its first mistake. A second reader, written from this page, is the judge. The tests put about 25 different typos at each place in a sample file, lose, repeat and join its lines, and end lines with every kind of line break. A typo that leaves a valid entry, such as `1=2` for `1-2`, can't be noticed.
- The report's layout, which is compared with a plain count on random catalogs.
- The Python module, and passing values to and from it.

100,000 entries take about 20 seconds if their sizes are spread up to 80 atoms, and a minute if they're all rings of that size. A hydrocarbon chain of 9,000 atoms takes about a second. There's no limit on size or time, and one molecule that's built from many different rings that look alike can take minutes or more, even with only 64 atoms. NOTES.md has examples.
