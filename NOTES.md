# Notes

## Rules that must always hold
1. A molecule has one code. Renumbering its atoms never changes it, and a filled entry gets the same code as that molecule typed in full.
2. Catalogs keep codes, so a new release has to give each molecule the same code as before.
3. The old reader recovers exactly the same atoms and bonds from every new code.
4. A molecule that's entered twice, in one file or in two, is always reported as a duplicate, against its first entry. Molecules with different connections never are, even if their atom counts are equal.
5. A card lists exactly the balls and sticks that its model needs.
6. A mistake in an entry is reported, and never turned into some other molecule.
   - The owner accepts two exceptions. One is a typo, a formula or a SMILES string that leaves a valid entry which fits any kit that was given. The other is a forgotten bond that `fill` hides.
   - Even so, a code that's broken across two neighboring lines, anywhere but inside a symbol, is never read as some other molecule, and an entry never runs on from one file into the next.
7. A kit that's named is either used or refused, and never ignored. With a kit, cards are printed only if every atom fits, and an atom that fits is never reported.
8. The boxes stated are always enough, and one fewer never is.
9. Every file and line that's printed is where that entry or mistake really is.
10. Byte order marks at the start of a line never change a run's answer.

## Other rules
### Entries
- A symbol is a capital and any small letters. It needn't be a real element's, so R and X work.
- An entry may have several `atoms` and `bonds` lines, in any order. Its atoms are numbered straight through.
- Names play no part in finding duplicates, and may repeat.
- A mistake that's about a whole molecule is reported at its `molecule` line, and a wrong `fill` line at its own.
- If the first part of a wrapped code isn't a code by itself, as with `code C1CC` and then `#CC1`, that's the mistake that's reported, at the `code` line.

### Lines
- A line ends with LF or CR LF, or at the end of its file. Any other line break inside a line is a mistake, even in a comment or a name. Those are a lone CR, a vertical tab, a form feed, U+0085, U+2028 and U+2029.
- A byte order mark that comes after anything else in its line, even a blank, is an ordinary character. It's allowed in a name or a comment, and is a mistake anywhere else.

### Kits
- Without a kit, an atom may have any symbol and any number of bonds. With one, only the kit's rules are checked, and no other chemistry.
- A kit may repeat a number after `takes`, and may have no balls.
- A symbol or a `sticks` line that a kit gives twice is reported at the second line.
- Filling treats an entered hydrogen like any other atom, so a lone H becomes HH. An atom that isn't in the kit gains nothing.
- A misfit's sticks are counted as entered, since an atom that gains hydrogens always fits.

### What's printed
- Balls are listed with carbon first, then hydrogen, and then the rest in alphabetical order.
- On a `sticks` line, the numbers of bonds have commas from 1,000 up, and the number of sticks doesn't.
- The kit doesn't count toward the two files that make lines come with a file's name, and its mistakes never give its name before the line.
- On a card, a duplicate or a misfit, a tab or another control character in a molecule's name is printed as U+FFFD. In a file's name it's printed that way before every line number, and so is a byte that isn't UTF-8. The message for a file that can't be read escapes them instead.
