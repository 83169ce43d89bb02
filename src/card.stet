// A molecule with its code. Neither the search for a code nor the Python that reads it is proved,
// so every code is read back and checked here, and no Card can skip that.
import ./canonical
import ./molecule { Molecule }
import ./old_module { read_molecule }
import ./sameness { check_renumbering, is_renumbering }

pub type Card {
  pub readonly molecule: Molecule,  // after any filling
  pub readonly code: Text,
  pub readonly recovered: Molecule,  // what the old reader found in the code
  pub readonly sources: List<Size>,  // which of the molecule's atoms each recovered one is
}
  claim is_renumbering(@molecule, @recovered, @sources)

// The old reader didn't recover the molecule from its code. That's a bug in one of the two.
pub data Misread { code: Text, reason: Text }

pub fn Card.new(molecule: Molecule) -> Card {
  claim if succeeds { identical(result.molecule, molecule) }
  claim if succeeds {
    last read_molecule(result.code) returned found and identical(found, result.recovered)
  }

  spelling = canonical.spell(molecule)
  code = spelling.code
  recovered = read_molecule(code) catch e { fail Misread { code, reason: e.reason } }
  if not check_renumbering(molecule, recovered, spelling.order) {
    fail Misread { code, reason: "it found other atoms or bonds" }
  }

  Card { molecule, code, recovered, sources: spelling.order }
}
