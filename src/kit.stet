// Reads what one box of the kit holds, such as:
//
//   ball C count 6 takes 4
//   ball S count 1 takes 2 4 6
//   sticks 20
import ./lines { Line, Source, each_line }
import ./molecule { Element }

pub type Count = Int where 1 <= it <= 9999
pub type Load = Int where 0 <= it <= 12  // how many sticks a ball may hold

pub type Ball { pub readonly count: Count, pub readonly takes: List<Load> }
  claim every at, load in @takes {
    every earlier in @takes[..at] { earlier < load }
  }

pub data Kit { balls: Map<Element, Ball>, sticks: Count }
pub data NoSticksLine {}

pub fn Ball.new(count: Count, loads: [Load]) -> Ball {
  claim result.count == count and every load: Load { result.takes.has(load) == loads.has(load) }

  var takes = loads.sorted()
  takes.dedup()
  Ball { count, takes }
}

pub fn Kit.parse(input: [u8]) -> Kit {
  var balls = Map<Element, Ball>(), sticks: Count? = none
  each_line(Source { bytes: input }, line => {
    if line.is_comment() { return }

    match line.keyword {
      "ball" => {
        (element, ball) = parse_ball(line)
        if balls.has(element) { fail line.mistake("ball {element} is given twice") }
        balls[element] = ball
      }
      "sticks" => {
        if sticks is not none { fail line.mistake("the sticks are given twice") }
        sticks = parse_count(line.rest) else fail line.mistake("expected 1 to 9999 sticks")
      }
      else => fail line.mistake("expected ball or sticks, but found {line.keyword}")
    }
  })

  Kit { balls, sticks: sticks else fail NoSticksLine {} }
}

fn parse_ball(line: Line) -> (Element, Ball) {
  words = line.rest.words().list()
  [symbol, "count", digits, "takes", _, ..] =
    words else fail line.mistake("expected a line such as ball S count 1 takes 2 4 6")

  element = Element.of(symbol) else fail line.mistake("{symbol} isn't a symbol such as C or Cl")
  count = parse_count(digits) else fail line.mistake("{digits} isn't a count from 1 to 9999")
  loads = words[4..].map(word => {
    parse_load(word) else fail line.mistake("{word} isn't a number of sticks from 0 to 12")
  })

  (element, Ball(count, loads))
}

fn parse_count(digits: Str) -> Count? { Count.of(try digits.parse_digits(10)) }
fn parse_load(digits: Str) -> Load? { Load.of(try digits.parse_digits(10)) }
