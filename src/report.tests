import ./old_module { read_molecule }

fn sticks_of(code: Str) -> Text { sticks_text(Parts.of(read_molecule(code))) }

test sticks_of {
  "He"              => "0"
  "HC#N"            => "4, for 1 single bond and 1 triple bond"
  "N#N"             => "3, for 1 triple bond"
  "O=C=O"           => "4, for 2 double bonds"
  "C=1CC1"          => "4, for 2 single bonds and 1 double bond"
  "N#CC[H]=C[H]C#N" => "12, for 4 single bonds and 1 double bond and 2 triple bonds"
}

fn balls_of(code: Str) -> Text { balls_text(Parts.of(read_molecule(code))) }

test balls_of {
  "HC#N"              => "1 C, 1 H, 1 N"
  "ClB[Br]H"          => "1 H, 1 B, 1 Br, 1 Cl"
  "ClC[Cl][Cl]Ca"     => "1 C, 1 Ca, 3 Cl"
  "HeCCCCCCCCCCCCHHe" => "12 C, 1 H, 2 He"
  "HC[Br][Br]OF"      => "1 C, 1 H, 2 Br, 1 F, 1 O"
  "ON[O]OF"           => "1 F, 1 N, 3 O"
}
