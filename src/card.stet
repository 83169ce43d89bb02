// A molecule with its code. Neither the search for a code nor the Python that reads it is proved,
// so every code is read back and checked here, and no Card can skip that.
import ./canonical
import ./molecule { Molecule }
import ./old_module { read_molecule }
import ./sameness { check_renumbering, is_renumbering }

pub type Card {
  pub readonly entered: Molecule,
  pub readonly code: Text,
  pub readonly recovered: Molecule,  // what the old reader found in the code
  pub readonly sources: List<Size>,  // which entered atom each recovered one is
}
  claim is_renumbering(@entered, @recovered, @sources)

// The old reader didn't recover the molecule from its code. That's a bug in one of the two.
pub data Misread { code: Text, reason: Text }

pub fn Card.new(entered: Molecule) -> Card {
  claim if succeeds { identical(result.entered, entered) }
  claim if succeeds {
    last read_molecule(result.code) returned molecule and identical(molecule, result.recovered)
  }

  spelling = canonical.spell(entered)
  code = spelling.code
  recovered = read_molecule(code) catch e { fail Misread { code, reason: e.reason } }
  if not check_renumbering(entered, recovered, spelling.order) {
    fail Misread { code, reason: "it found other atoms or bonds" }
  }

  Card { entered, code, recovered, sources: spelling.order }
}
