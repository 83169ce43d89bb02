# Notes

## Open questions
- **Mirror images, and cis and trans forms.** Authors enter only atoms and bonds, so these get one code and count as duplicates. Should the catalog tell them apart?
- **Benzene rings.** The two ways of drawing the double bonds of a ring such as o-xylene's get two codes, because the old reader has to recover exactly the bonds that were entered. Should they count as duplicates?
- **Sticks.** The spec doesn't describe the kit. A double bond is taken to need two sticks and a triple bond three, all of one kind.
- **Loose pieces.** A molecule whose atoms aren't all joined is refused, since that's usually a forgotten bond. So a salt can't be entered as separate ions.
- **Typos that leave a valid entry.** These get a card for some other molecule, despite rule 6. `code Hcl` is one atom called Hcl, and a ring whose last bond is forgotten, or cut off with the end of the file, is a chain. Should symbols, and each one's number of bonds, be checked against the kit's balls? That needs a list of the balls, and would refuse entries that leave out their hydrogens.
- **Molecules that take minutes.** One such entry holds up the whole catalog, and nothing says which it is. An atom that's bonded to every atom of nine rings, of 3 to 11 carbons, has 64 atoms and takes over two minutes. A chain with a norbornyl and a dicyclopropylmethyl group on each of 12 carbons takes 10 seconds, which doubles with each further carbon. Neither seems likely in a lesson. Should the command give up and name the entry? It could then refuse a molecule under one numbering and accept it under another.
- **Several lessons at once.** The command reads one file, so lessons have to be joined to be compared. If a later one starts with a byte order mark, as files from Windows may, its first line is refused, and the mark can't be seen in the message. Should the command take several files, or skip those marks?

## Rules that must always hold
1. Renumbering a molecule's atoms never changes its code.
2. The old reader recovers exactly the same atoms and bonds from every new code.
3. Molecules with different connections are never treated as duplicates, even if their atom counts are equal.
4. A molecule that's entered twice is always reported as a duplicate.
5. A card lists exactly the balls and sticks that its model needs.
6. A mistake in an entry is reported, and never turned into some other molecule.
7. Catalogs keep codes, so a new release has to give each molecule the same code as before.

## Other rules
- A symbol is a capital and any small letters. It needn't be a real element's, so R and X work.
- Chemistry isn't checked: an atom may have any number of bonds, and no hydrogens are added.
- A line ends with LF or CR LF. Any other line break inside a line is a mistake, even in a comment or a name. Those are a lone CR, a vertical tab, a form feed, U+0085, U+2028 and U+2029.
- Only a whole line can be a comment, since `#` is also a triple bond.
- An entry may have several `atoms` and `bonds` lines, in any order. Its atoms are numbered straight through.
- A bond that's given twice is a mistake, and not a double bond.
- The command stops at the first mistake. One that's about a whole molecule is reported at its `molecule` line.
- Names play no part in finding duplicates, and may repeat. Each duplicate is reported against the first entry of its molecule.
- A tab or another control character in a name is printed as U+FFFD.
- Balls are listed with carbon first, then hydrogen, and then the rest in alphabetical order.
