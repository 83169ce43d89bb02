import ./old_module { read_molecule }
import ./samples { student_box }

fn misfits_in(code: Str) -> List<(Int, Int)> {
  misfits(read_molecule(code), Kit.parse(student_box)).map(each => (Int(each.atom), each.sticks))
}

test misfits_in {
  "HOH"       => []
  "He"        => []
  "HC#N"      => []
  "O=S[=O]=O" => []
  "N=1N=NN1"  => []
  "H"         => [(0, 0)]
  "HHO"       => [(1, 2), (2, 1)]
  "HS=O"      => [(1, 3)]
  "HeHe"      => [(0, 1), (1, 1)]
  "HBr"       => [(1, 1)]
  "N#S[#N]#N" => [(1, 9)]
}
