import ./molecule { Bond, BondKind, Element }
import ./old_module { read_molecule }
import ./samples { bonds_of, carbon_cage, random_molecule, shuffled }

fn respelled(code: Str) -> Text { spell(read_molecule(code)).code }

// Catalogs keep codes, so a change that alters any of these breaks them.
test respelled {
  "O[H]H"                       => "HOH"
  "C[=O]=O"                     => "O=C=O"
  "N#CH"                        => "HC#N"
  "C[C[O[H]][H]H][H][H]H"       => "HOC[H][H]C[H][H]H"
  "O[C[H][H]H]C[H][H]H"         => "HC[H][H]OC[H][H]H"
  "C=1[H]C[H]=C[H]C[H]=C[H]C1H" => "HC=1C[H]=C[H]C[H]=C[H]C1H"
  "C1CCC2CCCCC2C1"              => "C1CCC2CCCCC2C1"
  "C1CCCC1C1CCCC1"              => "C1CCC[C1]C1CCCC1"
  "C12C3C4C1C5C2C3C45"          => "C12C3C4C1C1C2C3C41"
}

fn expect_one_code(molecule: Molecule, tries: Int) {
  code = spell(molecule).code
  for seed in 0..tries { expect spell(shuffled(molecule, seed)).code == code }
}

test "renumbering never changes a code" (seed: Int) { expect_one_code(random_molecule(seed, 7), 5) }

// Every atom has three bonds, so all of them share a rank, though they aren't all alike.
table Cage | code: Str {
  cuneane  | "C12C3C1C4C5C2C3C45"
  frucht   | "C12C3C1C4C5C4C6C5C7C2C7C63"
}

test "renumbering doesn't change the code of a cage whose unlike atoms are tied" {
  cage = read_molecule(each(Cage.all).code)
  expect ranking.rank_atoms(cage, cage.neighbors()).all(rank => rank == 0)
  expect_one_code(cage, 20)
}

// Returns one molecule for each code that's found by bonding a new carbon to any atoms of a smaller
// molecule, with up to `max_bonds` bonds.
fn grown(smaller: [Molecule], max_bonds: Int) -> List<Molecule> {
  var by_code = Map<Text, Molecule>()
  for molecule in smaller {
    size = molecule.atoms.size
    for subset in 1..(1 << size) {
      var added = List<Bond>()
      for atom in 0..size {
        if ((subset >> atom) & 1) == 1 {
          added.push(Bond { first: atom, second: size, kind: :single })
        }
      }

      if added.size > max_bonds { continue }
      larger =
        shuffled(Molecule(molecule.atoms + [Element("C")], bonds_of(molecule) + added), subset)
      by_code[spell(larger).code] = larger
    }
  }

  by_code.values()
}

// Two codes for one molecule would raise a count, and one code for two would lower it.
fn expect_counts(max_bonds: Int, counts: [Int]) {
  var molecules: List<Molecule> = [Molecule(["C"], [])]
  for count in counts {
    molecules = grown(molecules, max_bonds)
    expect molecules.size == count
  }
}

test "there are as many codes as connected graphs (OEIS A001349)" {
  expect_counts(6, [1, 2, 6, 21, 112])
}

test "there are as many codes without rings as trees (OEIS A000055)" {
  expect_counts(1, [1, 1, 2, 3, 6, 11, 23, 47, 106])
}
