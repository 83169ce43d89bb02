# molcode
molcode is a command for the lesson authors at a model kit company, who enter small molecules as atoms and bonds. Two authors can number one molecule's atoms in different ways, and the company's old Python module then writes two different codes for it. Nobody can see that they're the same, so the catalog gains a duplicate.

molcode gives each molecule one code, however its atoms were numbered, and lists the molecules that were entered more than once. It also prints a card for each model, with the balls and sticks that it needs. Given a description of a kit, it checks that every atom fits, fills in hydrogens and counts boxes.

It replaces only the writer in the old module, legacy/kit_codes.py. It calls that module's reader, which this page calls the old reader, to check every code.

## Finding duplicates
Building needs Stet, Python 3.11 or later, and a C compiler. Run this and the later examples from the project's top folder. If you move the program, keep the whole of out/ together.

    stet release -o out/molcode

This run gives it three molecules, and the last is the first one written another way:

    out/molcode <<'END'
    molecule ethanol
    atoms C C O H H H H H H
    bonds 1-2 2-3 1-4 1-5 1-6 2-7 2-8 3-9

    molecule formaldehyde
    atoms C O H H
    bonds 1=2 1-3 1-4

    # From the old catalog
    molecule alcohol
    code O[C[C[H][H]H][H]H]H
    END

That prints:

    ethanol (line 1)
      code    HOC[H][H]C[H][H]H
      balls   2 C, 6 H, 1 O
      sticks  8, for 8 single bonds

    formaldehyde (line 5)
      code    HC[H]=O
      balls   1 C, 2 H, 1 O
      sticks  4, for 2 single bonds and 1 double bond

    alcohol (line 10)
      code    HOC[H][H]C[H][H]H
      balls   2 C, 6 H, 1 O
      sticks  8, for 8 single bonds

    3 molecules, 1 duplicate
      alcohol (line 10) is the same as ethanol (line 1)

### Writing an entry
An entry begins with a `molecule` line, which gives its name. After that come either `atoms` and `bonds` lines, or one `code` line. Atoms are numbered from 1, hydrogens included, and `1-2`, `1=2` and `1#2` are single, double and triple bonds. A bond that's given twice is a mistake, and not a double bond.

Blank lines are skipped, and so are comments, which are lines that begin with `#`. Only a whole line can be a comment, since `#` is also a triple bond.

### Reading a code
In a code, each atom is bonded to the one before it, with `=` for a double bond and `#` for a triple, as in `HC#N`. Square brackets hold a branch, as in `HN[H]H`. A digit opens a ring, the same digit closes it, and it can then be used again, as in `C1CC1N1NN1`. The top of legacy/kit_codes.py has the details.

## Reading files
`out/molcode FILE...` reads files in place of standard input, so a new lesson can be checked against the catalog. The files are read in the order given, and make one report.

    printf 'molecule water\ncode HOH\n' > catalog.txt
    printf '# Week 2\nmolecule ice\ncode O[H]H\n' > lesson.txt
    out/molcode catalog.txt lesson.txt

That prints:

    water (catalog.txt line 1)
      code    HOH
      balls   2 H, 1 O
      sticks  2, for 2 single bonds

    ice (lesson.txt line 2)
      code    HOH
      balls   2 H, 1 O
      sticks  2, for 2 single bonds

    2 molecules, 1 duplicate
      ice (lesson.txt line 2) is the same as water (catalog.txt line 1)

A file may be empty, and one that's named twice is read twice. With two or more files, even if they're the same or one is empty, lines are counted from 1 in each, and come after the file's name as it was typed. That goes for the messages about mistakes too.

## Using a kit
`out/molcode --kit KIT [FILE...]` first reads the file KIT, which describes one box. This command makes such a file:

    cat > kit.txt <<'END'
    ball C count 6 takes 4
    ball H count 14 takes 1
    ball S count 1 takes 2 4 6
    sticks 20
    END

A kit has one `ball` line for each symbol and one `sticks` line, in any order, with comments and blank lines as for entries. The counts of balls and of sticks run from 1 to 9999. `takes` lists the numbers of sticks that the ball may hold, from 0 to 12.

With a kit, an entry can leave out its hydrogens and say `fill`, and each card says how many boxes its model needs:

    out/molcode --kit kit.txt <<'END'
    molecule methanethiol
    code CS
    fill

    molecule disulfane
    code SS
    fill
    END

That prints:

    methanethiol (line 1)
      code    HSC[H][H]H
      balls   1 C, 4 H, 1 S
      sticks  5, for 5 single bonds
      boxes   1

    disulfane (line 5)
      code    HSSH
      balls   2 H, 2 S
      sticks  3, for 3 single bonds
      boxes   2, as one is short of 1 S

    2 molecules, 0 duplicates

    all models at once
      balls   1 C, 6 H, 3 S
      sticks  8, for 8 single bonds
      boxes   3, as one is short of 2 S

### Filling
An entry may have one `fill` line, if the kit's H takes 1. Each atom then gains single-bonded hydrogens until it holds the least number that its ball takes and that isn't below what it has. If there's no such number, it gains none. The filled molecule is the one that's coded, counted and compared.

### Boxes
Each card ends with the fewest boxes that hold its parts, and what one box lacks. The totals under "all models at once" cover each different molecule once, with the boxes' parts pooled.

### Atoms that don't fit
After any filling, each atom must be in the kit and hold a number of sticks that its ball takes. One that doesn't is a misfit. Here the thiol lacks a hydrogen, and the acid's `HCl` has a typo:

    out/molcode --kit kit.txt <<'END'
    molecule thiol
    code SC[H][H]H

    molecule acid
    code Hcl
    END

That prints no cards, and these messages on standard error:

    molcode: line 1: thiol: atom 1 (S) has 1 stick, but takes 2 or 4 or 6
    molcode: line 4: acid: atom 1 (Hcl) isn't in the kit

Every misfit is reported, at its entry's `molecule` line. They're listed by file, then entry, then atom. Atoms are numbered as entered, or as written in the code. Any other mistake is reported alone.

## Mistakes and exit codes
Apart from misfits, only the first mistake in the files' order is reported, and a file that can't be read counts as one.

    printf 'molecule hydrogen\natoms H H\nbonds 1-3\n' > lesson.txt
    out/molcode catalog.txt lesson.txt

That prints no cards, and this message on standard error:

    molcode: lesson.txt line 1: hydrogen: a bond names atom 3, but there's no such atom

| Exit code | Meaning |
|-|-|
| 0 | There are no duplicates. |
| 1 | There are duplicates. |
| 2 | There's a mistake in the command line, the input or the kit, a file can't be read, an atom doesn't fit the kit, or the .foreign folder that has to be kept beside the program is missing. No card is printed. |
| 3 | The output couldn't be written. |
| 4 | The old reader didn't recover a molecule from its new code, which is a bug. No card is printed. |
| 101 | The old reader's process was killed during a call. No card is printed. |

## Limits
- Mirror images count as duplicates, and so do cis and trans forms.
- The two ways of drawing a benzene ring's double bonds can get two codes, as o-xylene's do, and then aren't duplicates.
- There's one kind of stick. A double bond needs two, and a triple bond three.
- Loose pieces are refused, even with `fill`. So a salt can't be entered as separate ions.
- A slow molecule is never given up on, and holds up the whole run. An atom that's bonded to every atom of nine rings, of 3 to 11 carbons, has 64 atoms and takes over two minutes. A chain with a norbornyl and a dicyclopropylmethyl group on each of 12 carbons takes 10 seconds, which doubles with each further carbon.
- A formula or a SMILES string isn't a code, but can pass as one for another molecule. Without a kit, `code CH3CH3` gets a card for 2 C and 2 H. With a kit and `fill`, `code HCN` gets methylamine's, and `code C[Se]C` gets that of `CCSe`.
- A typo that leaves a valid entry, and still fits any kit that's given, can't be noticed. `fill` can hide a forgotten bond: a ring that has lost one becomes a chain with two more hydrogens.

100,000 entries take about 20 seconds if their sizes are spread up to 80 atoms, and a minute if they're all rings of that size. Giving each its own file adds little. A hydrocarbon chain of 9,000 atoms takes about a second. There's no limit on size or time, and one molecule that's built from many different rings that look alike can take minutes or more, even with only 64 atoms.

## How sure it is
### Checked on every run
The old reader recovers exactly the same atoms and bonds from every new code. It's proved that no card can be made without passing that check, and that the check passes exactly when the reader found the same molecule, atom for atom. That the writer and the reader always agree is only tested.

### Proved
The compiler has proved these rules for every run that doesn't crash or go on forever. They start from what was read, and stop short of the printed report. So finding every entry in a file, collecting its atoms, bonds and `fill` line, and reading the kit are only tested. So are wording the messages, printing each result in its right place, and choosing the exit code.
- Two cards count as duplicates exactly when their codes are equal. Molecules with different atoms or connections never do, thanks to checks made on every run.
- Unless there's a mistake, every file is read, in the order given. Joining the files' entries loses none, adds none and keeps their order. With two or more files, each entry carries its own file's name.
- Renumbering a molecule doesn't change how its atoms are ranked, or which of them are tied. That stays so after a tie is broken in favor of the same atom. That the code itself doesn't change is only tested.
- Atoms and bonds make a molecule exactly when there's an atom, each bond joins two different atoms that exist, no bond is given twice, and all the atoms are in one piece.
- A word such as `1=2` is never taken for some other bond. Before any filling, an entry's molecule has just the atoms and bonds that were collected for it, from its lines or from its one code.
- A model gets one ball for each atom, and one, two or three sticks for each single, double or triple bond. The numbers on a `sticks` line are right. Writing out the `balls` line is only tested.
- With a kit, there are no cards unless every atom fits. The misfits that are found are just the atoms that don't fit, in order, each with the sticks that it holds.
- Filling keeps the entered atoms and bonds, and adds only hydrogens, each with one single bond. Each atom gains just as many as Filling, above, says. The new hydrogens fit if the kit's H takes 1.
- The number on a `boxes` line is enough for all the balls and sticks, and one fewer isn't. Saying what one box lacks is only tested.
- The parts for all models at once are the sum of those on the cards that aren't duplicates.

### Only tested
These rules are tried on many inputs, but aren't proved.
- Renumbering never changes a code, so no duplicate is missed. What the proof leaves out is the search through the ties, its skipping of repeats, the ties that it leaves between identical branches, and the writer. The tests cover every skeleton of up to 7 atoms, random molecules against a search of all numberings, and cages of up to 80 atoms whose unlike atoms look alike.
- A filled entry gets the same code as that molecule typed in full. The two may be numbered differently, so this rests on the line above.
- A molecule keeps its code from one release to the next. About 90,000 entries' codes are pinned, in test/kept_codes.py and src/canonical.tests.
- A damaged file of entries, or a damaged kit, is read as just what it says, or refused at the line of its first mistake. A second reader, written from this page, is the judge. The tests put about 25 different typos at each place in a sample of each. For entries, they also lose, repeat and join lines, and end lines with every kind of line break.
- A code that's broken across two neighboring lines, anywhere but inside a symbol, is refused. The tests break random codes at every such place.
- A second `--kit` is refused, however it's written.
- Byte order marks at the start of a line never change a run's answer. Random lessons and kits, some of them damaged, are run with and without them.
- The report is laid out as shown above. It's compared with a plain count on random catalogs and kits.
- Each file and line that's printed is the right one, the first mistake is the one reported, and duplicates are found across files. Runs on random files, some of them damaged, missing or named twice, are compared with the second reader. A run on 5,000 files is compared with one on the same files joined.
- The Python module reads and writes codes as it should, and values reach it and come back unchanged.

## Rare cases
### A code that's wrapped
A code has to be on one line, and the rest of one that's wrapped before a triple bond looks like a comment.

    printf 'molecule acetonitrile\ncode CC\n#N\n' | out/molcode

That prints no cards, and this message on standard error:

    molcode: line 3: this may be the rest of the code above; join the lines, or put a space after #

A line is refused like this if it's the very next line after a `code` line in the same file, is a single word, and begins with `#` and then a capital from A to Z, a digit from 1 to 9, or `<`. Blanks around it don't matter. After a code, `#N` and `#TODO` are refused, but `# N`, `#Week 2` and `#fill` are comments.

### Which mistake comes first
The mistake that's reported is the first that's found, and not always the earliest. An entry is only checked as a whole once it has ended, so a bad line in it is reported ahead of an atom that's bonded to itself on an earlier line. A `molecule` line that isn't readable text, because it isn't UTF-8 or has a stray line break in it, doesn't end the entry before it.

### Where a file ends
An entry never runs on from one file into the next, so a stray line at the top of the next is a mistake, and never part of that entry.

### Byte order marks
Some editors begin a file with an invisible character, called a byte order mark. These marks are skipped at the very start of any line, in entries and in kits, so files that begin with one can be joined.

### A second kit
A run has one kit. Giving `--kit` more than once is a mistake, even for the same kit, and is refused before anything is read.

### If the old reader is killed
The old reader runs in a process of its own. If that's killed during a call, the run ends with exit code 101. If it's killed while it's idle, a new one is started and the run goes on.
