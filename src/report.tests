import ./old_module { read_molecule }

fn sticks_of(code: Str) -> Text { sticks_text(Parts.of(read_molecule(code))) }

test sticks_of {
  "He"              => "0"
  "HC#N"            => "4, for 1 single bond and 1 triple bond"
  "N#N"             => "3, for 1 triple bond"
  "O=C=O"           => "4, for 2 double bonds"
  "C=1CC1"          => "4, for 2 single bonds and 1 double bond"
  "N#CC[H]=C[H]C#N" => "12, for 4 single bonds and 1 double bond and 2 triple bonds"
}

fn balls_of(code: Str) -> Text { balls_text(Parts.of(read_molecule(code))) }

test balls_of {
  "HC#N"              => "1 C, 1 H, 1 N"
  "ClB[Br]H"          => "1 H, 1 B, 1 Br, 1 Cl"
  "ClC[Cl][Cl]Ca"     => "1 C, 1 Ca, 3 Cl"
  "HeCCCCCCCCCCCCHHe" => "12 C, 1 H, 2 He"
  "HC[Br][Br]OF"      => "1 C, 1 H, 2 Br, 1 F, 1 O"
  "ON[O]OF"           => "1 F, 1 N, 3 O"
}

const small_box = """
  ball Br count 1 takes 1
  ball H count 4 takes 1
  ball C count 2 takes 2 4
  sticks 6
  """

fn boxes_for(code: Str) -> Text {
  boxes_text(Parts.of(read_molecule(code)), Kit.parse(small_box))
}

test boxes_for {
  "H"                         => "1"
  "HC[H]=C[H]H"               => "1"
  "HC[H][H]C[H][H]Br"         => "2, as one is short of 1 H, 1 stick"
  "C#CC#C"                    => "2, as one is short of 2 C, 1 stick"
  "C=1=C=C=C1"                => "2, as one is short of 2 C, 2 sticks"
  "CCCCC"                     => "3, as one is short of 3 C"
  "BrC[Br][Br]Br"             => "4, as one is short of 3 Br"
  "BrC[Br][H]C[H][H]C[H][H]H" => "2, as one is short of 1 C, 2 H, 1 Br, 4 sticks"
}

test "sticks alone can call for more boxes" {
  kit = Kit.parse("ball N count 2 takes 3\nsticks 1")
  expect boxes_text(Parts.of(read_molecule("N#N")), kit) == "3, as one is short of 2 sticks"
}

test "the numbers on a boxes line have no commas" {
  expect boxes_for("C".repeat(2001)) == "1001, as one is short of 1999 C, 1994 sticks"
}
