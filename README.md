# molcode
Gives each model kit molecule one code, however its atoms were numbered. It also lists the balls and sticks for each model, and the molecules that were entered twice. It replaces the writer in the old Python module, legacy/kit_codes.py, and calls that module's reader to check every code.

## Running it
Building needs Python 3.11 or later, and a C compiler. Keep the whole of out/ together.

    stet release -o out/molcode
    out/molcode <<'END'
    molecule ethanol
    atoms C C O H H H H H H
    bonds 1-2 2-3 1-4 1-5 1-6 2-7 2-8 3-9

    molecule formaldehyde
    atoms C O H H
    bonds 1=2 1-3 1-4

    # From the old catalog
    molecule alcohol
    code O[C[C[H][H]H][H]H]H
    END

That prints:

    ethanol (line 1)
      code    HOC[H][H]C[H][H]H
      balls   2 C, 6 H, 1 O
      sticks  8, for 8 single bonds

    formaldehyde (line 5)
      code    HC[H]=O
      balls   1 C, 2 H, 1 O
      sticks  4, for 2 single bonds and 1 double bond

    alcohol (line 10)
      code    HOC[H][H]C[H][H]H
      balls   2 C, 6 H, 1 O
      sticks  8, for 8 single bonds

    3 molecules, 1 duplicate
      alcohol (line 10) is the same as ethanol (line 1)

`out/molcode FILE` reads a file in place of standard input. An entry is a `molecule` line, and then either `atoms` and `bonds` lines or one `code` line. Atoms are numbered from 1, hydrogens included, and `1-2`, `1=2` and `1#2` are single, double and triple bonds.

| Exit code | Meaning |
|-|-|
| 0 | There are no duplicates. |
| 1 | There are duplicates. |
| 2 | The input has a mistake, or can't be read. No card is printed. |
| 3 | The output couldn't be written. |
| 4 | The old reader didn't recover a molecule from its new code, which is a bug. No card is printed. |

## The notation
Each atom is bonded to the one before it, with `=` for a double bond and `#` for a triple: `HC#N`. Square brackets hold a branch: `HN[H]H`. A digit opens a ring, the same digit closes it, and it can then be used again: `C1CC1N1NN1`. The top of legacy/kit_codes.py has the details.

## How sure it is
**Checked on every run.** The old reader recovers exactly the same atoms and bonds from every new code. It's proved that no card can be made without passing that check, and that the check passes only the same molecule renumbered. That every molecule does pass is only tested.

**Proved.**
- Two cards count as duplicates exactly when their codes are equal. Their molecules then have the same atoms and connections, which rests on the check above and on one that the reader read both codes alike.
- A molecule has just the atoms and bonds that it was made from.
- A model gets one ball for each atom, and one, two or three sticks for each single, double or triple bond.

**Only tested.**
- Renumbering never changes a code, so no duplicate is missed. The tests cover every skeleton of up to 7 atoms, random molecules against a search of all numberings, and cages whose unlike atoms look alike.
- Reading the entries, laying out the report, the Python module, and passing values to and from it.

100,000 entries of up to 80 atoms take under 20 seconds, and a chain of 9,000 atoms takes about one. There's no limit on size, so a tangle that's built to have many false ties can take far longer.
