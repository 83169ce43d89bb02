import ./lines { Mistake }
import ./plain_reader { PlainBall, PlainKit, plain_kit }
import ./samples { slips_at }

test "a kit's lines come in any order, and are laid out as entries are" {
  input = "\u{feff}# A box\r\n sticks\t9999 \r\n\r\nball  S count 1 takes 6 2 12 2\nball He count 7 takes 0"
  kit = Kit.parse(input)
  expect kit.sticks == 9999 and kit.balls.size == 2
  expect kit.balls["S"] == Ball { count: 1, takes: [2, 6, 12] }
  expect kit.balls["He"] == Ball { count: 7, takes: [0] }
}

fn mistake_in(input: [u8]) -> Text {
  _ = Kit.parse(input) catch e {
    return match e {
      Mistake(mistake) => "{mistake.place.line_number}: {mistake.reason}"
      NoSticksLine(_) => "no sticks"
    }
  }

  "none"
}

test mistake_in {
  "sticks 1"                     => "none"
  ""                             => "no sticks"
  "ball H count 1 takes 1"       => "no sticks"
  "sticks 4\n\nsticks 4"         => "3: the sticks are given twice"
  "sticks 4\nmolecule x"         => "2: expected ball or sticks, but found molecule"
  "ball CL count 1 takes 1"      => "1: CL isn't a symbol such as C or Cl"
  "ball H count 0 takes 1"       => "1: 0 isn't a count from 1 to 9999"
  "ball H count 10000 takes 1"   => "1: 10000 isn't a count from 1 to 9999"
  "ball H count 1 takes 1 13"    => "1: 13 isn't a number of sticks from 0 to 12"
  "ball H count 1 takes -0"      => "1: -0 isn't a number of sticks from 0 to 12"
  "ball H count 1 takes 1 # one" => "1: # isn't a number of sticks from 0 to 12"
  "sticks 4\n# x\rsticks 5"      => "2: the line has a line break that isn't LF or CR LF"
}

test "a symbol can't be given twice, even in the same way" {
  ball = "ball H count 1 takes 1\n"
  expect mistake_in("{ball}sticks 4\n{ball}") == "3: ball H is given twice"
}

test "a ball's line has just its own words, in their order" {
  rest = each("", "H", "H count 1", "H count 1 takes", "H takes 1 count 1", "H O count 1 takes 1")
  expect mistake_in("ball {rest}") == "1: expected a line such as ball S count 1 takes 2 4 6"
}

test "the sticks line has one count" {
  rest = each("", "0", "10000", "+4", "4 4", "1,000", "4.0", "99999999999999999999")
  expect mistake_in("sticks {rest}") == "1: expected 1 to 9999 sticks"
}

fn expect_plain_reading(input: [u8]) {
  expected = plain_kit(input) catch refused {
    line = if refused.line_number == 0 { "no sticks" } else { "{refused.line_number}:" }
    expect mistake_in(input).starts_with(line)
    return
  }

  kit = Kit.parse(input)
  balls = kit.balls.map((symbol, ball) => {
    PlainBall { symbol, count: ball.count, takes: ball.takes.map(load => Int(load)) }
  })

  expect PlainKit { balls, sticks: kit.sticks } == expected
}

const sample =
  "\u{feff}# é\nball C count 1000 takes 4\r\n sticks\t20\n\nball Cl count 1 takes 12 0 3\n"

test "after any one slip, a kit is read as what it says, or refused at the right line" {
  at = each(0..sample.size)
  for damaged in slips_at(at, sample) { expect_plain_reading(damaged) }
}
