import random
import ./molecule { Bond, Element }
import ./old_module { read_molecule }
import ./samples { bonds_of, carbon_cage, random_molecule, shuffled }

fn respelled(code: Str) -> Text { spell(read_molecule(code)).code }

// Catalogs keep codes, so a change that alters any of these breaks them.
test respelled {
  "O[H]H"                       => "HOH"
  "C[=O]=O"                     => "O=C=O"
  "N#CH"                        => "HC#N"
  "C[C[O[H]][H]H][H][H]H"       => "HOC[H][H]C[H][H]H"
  "O[C[H][H]H]C[H][H]H"         => "HC[H][H]OC[H][H]H"
  "C=1[H]C[H]=C[H]C[H]=C[H]C1H" => "HC=1C[H]=C[H]C[H]=C[H]C1H"
  "C1CCC2CCCCC2C1"              => "C1CCC2CCCCC2C1"
  "C1CCCC1C1CCCC1"              => "C1CCC[C1]C1CCCC1"
  "C12C3C4C1C5C2C3C45"          => "C12C3C4C1C1C2C3C41"
}

// test/kept_codes.py pins many more. These name the choices that a change is likeliest to upset.
test "a code that a catalog keeps is still its molecule's code" {
  code = each(
    "HC[Br][Cl]F",          // Hydrogen comes first, and then the alphabet decides.
    "HOC[=O]C[H][H]N[H]H",  // Atoms with fewer neighbors come first.
    "HC#CC[H]=C[H]H",
    "HOS[=O][=O]OH",
    "C1CCC#CC1",                                // Single bonds come before the others.
    "HC1=C[H]C[H]=C[C[=C1H]C[H][H]H]C[H][H]H",  // the two drawings of o-xylene
    "HC=1C[H]=C[H]C[=C[C1H]C[H][H]H]C[H][H]H",
    "HC1=NC2=C[C[=O]N[C[=O]N2C[H][H]H]C[H][H]H]N1C[H][H]H",  // caffeine
    "C12C3C1C3C1C3C4C2C3C14",  // The shortest spelling wins, even if it's later in the alphabet.
    "C12C3C1C1C3C3C2C2C1C32",  // Among the shortest, the alphabet decides.
    "HC12C3[H]C1[H]C1[H]C4[H]C[H][C23H]C14H",
    "C12#34C5#67C189#C21<10>C352C463C781#C9<10>23",
  )

  expect spell(shuffled(read_molecule(code), each(0..3))).code == code
}

fn expect_one_code(molecule: Molecule, tries: Int) {
  code = spell(molecule).code
  for seed in 0..tries { expect spell(shuffled(molecule, seed)).code == code }
}

test "renumbering never changes a code" (seed: Int) {
  expect_one_code(random_molecule(seed, 14), 5)
}

// Every atom has three bonds, so all of them share a rank, though they aren't all alike.
table Cage | code: Str {
  cuneane  | "C12C3C1C4C5C2C3C45"
  frucht   | "C12C3C1C4C5C4C6C5C7C2C7C63"
}

test "renumbering doesn't change the code of a cage whose unlike atoms are tied" {
  cage = read_molecule(each(Cage.all).code)
  expect ranking.rank_atoms(cage, cage.neighbors()).all(rank => rank == 0)
  expect_one_code(cage, 20)
}

// Returns one molecule for each code that's found by bonding a new carbon to any atoms of a smaller
// molecule, with up to `max_bonds` bonds.
fn grown(smaller: [Molecule], max_bonds: Int) -> List<Molecule> {
  var by_code = Map<Text, Molecule>()
  for molecule in smaller {
    size = molecule.atoms.size
    for subset in 1..(1 << size) {
      var added = List<Bond>()
      for atom in 0..size {
        if ((subset >> atom) & 1) == 1 {
          added.push(Bond { first: atom, second: size, kind: :single })
        }
      }

      if added.size > max_bonds { continue }
      larger =
        shuffled(Molecule(molecule.atoms + [Element("C")], bonds_of(molecule) + added), subset)
      by_code[spell(larger).code] = larger
    }
  }

  by_code.values()
}

// Two codes for one molecule would raise a count, and one code for two would lower it.
fn expect_counts(max_bonds: Int, counts: [Int]) {
  var molecules: List<Molecule> = [Molecule(["C"], [])]
  for count in counts {
    molecules = grown(molecules, max_bonds)
    expect molecules.size == count
  }
}

test "there are as many codes as connected graphs (OEIS A001349)" {
  expect_counts(6, [1, 2, 6, 21, 112, 853])
}

test "there are as many codes without rings as trees (OEIS A000055)" {
  expect_counts(1, [1, 1, 2, 3, 6, 11, 23, 47, 106])
}

// Tries every way to resolve every tie, whether or not it's in a ring, and skips none.
fn every_code(molecule: Molecule, ranks: [Size], core: [Size]) -> List<Text> {
  var tied = first_tie(ranks, core)
  if tied.is_empty() {
    tied = first_tie(ranks, List.filled_by(ranks.size, atom => Size(atom)))
  }

  if tied.is_empty() { return [writer.spell(molecule, ranks).code] }
  tied.flat_map(
    atom => every_code(molecule, ranking.promote(atom, ranks, molecule.neighbors()), core)
  )
}

fn expect_least_code(molecule: Molecule) {
  neighbors = molecule.neighbors()
  codes = every_code(molecule, ranking.rank_atoms(molecule, neighbors), core_atoms(neighbors))
  code = spell(molecule).code
  expect codes.has(code) and not codes.any(other => is_before(other, code))
}

test "skipping repeats loses no code" (seed: Int) { expect_least_code(random_molecule(seed, 6)) }

// An atom that's bonded to all the atoms of some rings. Those all share a rank, whatever the size
// of their ring.
fn sandwich(ring_sizes: [Int]) -> Molecule {
  var pairs = Set<(Int, Int)>(), start = 1
  for size in ring_sizes {
    for atom in start + 1..start + size { pairs.add((atom - 1, atom)) }
    pairs.add((start, start + size - 1))
    start += size
  }

  carbon_cage(start, (low, high) => low == 0 or pairs.has((low, high)))
}

test "symmetries and false ties together" {
  expect_least_code(shuffled(sandwich([3, 3, 4]), each(0..2)))
  expect_one_code(sandwich([3, 3, 4, 6]), 4)
  expect spell(sandwich([3, 3])).code != spell(sandwich([6])).code
}

// These two look the same from every atom, and even after one atom has been promoted.
test "the Shrikhande graph and the 4 by 4 rook's graph each have their own code" {
  steps = [(0, 1), (0, 3), (1, 0), (3, 0), (1, 1), (3, 3)]
  shrikhande =
    carbon_cage(16, (low, high) => { steps.has((high / 4 - low / 4, (high - low).floor_mod(4))) })

  rook = carbon_cage(16, (low, high) => low / 4 == high / 4 or low % 4 == high % 4)
  expect shrikhande.bonds.size == 48 and rook.bonds.size == 48
  expect spell(shrikhande).code != spell(rook).code
  expect_one_code(shrikhande, 10)
  expect_one_code(rook, 10)
}

test "renumbering doesn't change the code of a ring with regular cross-links" (seed: Int) {
  var rng = random.new(seed)
  (size, reach) = (rng.between(4, 14), rng.between(2, 7))
  cage = carbon_cage(size, (low, high) => [1, size - 1, reach, size - reach].has(high - low))
  expect_one_code(cage, 3)
}

// A ring with a random cross-link at each atom. They all share a rank, and seldom are any two
// alike.
fn tangle(size: Size, seed: Int) -> Molecule {
  var rng = random.new(seed), ends = List.filled_by(size, atom => atom)
  loop {
    rng.shuffle(edit ends)
    cage = carbon_cage(size, (low, high) => {
      [1, size - 1].has(high - low) or ends[low] / 2 == ends[high] / 2
    })

    if cage.bonds.size == size / 2 * 3 { return cage }
  }
}

test "renumbering doesn't change the code of a small tangle" (seed: Int) {
  expect_one_code(tangle(12, seed), 2)
}

// A limit on the search would make the code depend on which atoms were tried first.
test "renumbering doesn't change the code of a large tangle" { expect_one_code(tangle(80, 1), 5) }

test "a molecule with billions of symmetries is spelled quickly" {
  expect_one_code(read_molecule("C[C1CC1]".repeat(32) + "N"), 1)
  expect_one_code(carbon_cage(13, (_, _) => true), 1)
}
