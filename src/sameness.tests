import ./old_module { read_molecule }

fn check_codes(original: Str, renumbered: Str, sources: [Size]) -> Bool {
  check_renumbering(read_molecule(original), read_molecule(renumbered), sources)
}

test check_codes {
  "HC#N", "N#CH", [2, 1, 0] => true
  "HC#N", "N#CH", [0, 1, 2] => false
  "HC#N", "N=CH", [2, 1, 0] => false  // another kind of bond
  "HC#N", "P#CH", [2, 1, 0] => false  // another element
  "CCC", "C1CC1", [0, 1, 2] => false  // a bond is added
  "C1CC1", "CCC", [0, 1, 2] => false  // a bond is lost
  "CCC", "CC", [0, 1]       => false  // an atom is lost
  "CCC", "CCC", [0, 1, 0]   => false  // an atom is used twice
  "CCC", "CCC", [0, 1, 3]   => false
}
