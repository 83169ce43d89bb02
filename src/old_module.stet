// The old Python module, legacy/kit_codes.py. old_module.py answers the port.
import ./molecule { Bond, Element, Molecule }

pub data Reading { atoms: List<Element>, bonds: List<Bond> }
pub data BadCode { reason: Text }

pub port OldModule {
  // The atoms come back in the order in which the code has them.
  read(code: Str) readonly -> Reading fails BadCode

  // The writer that this command replaces. Only tests call it, to compare the two.
  write(atoms: [Element], bonds: [Bond]) readonly -> Text
}

// Returns the molecule that the old reader finds in a code.
pub fn read_molecule(code: Str) -> Molecule {
  claim if succeeds {
    last OldModule.read(code) returned reading
      and identical(result, Molecule(reading.atoms, reading.bonds))
  }

  reading = OldModule.read(code)
  Molecule(reading.atoms, reading.bonds) catch flaw { fail BadCode { reason: "{flaw}" } }
}
