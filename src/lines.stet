// Splits a file into lines that each begin with a keyword, and skips the blank ones.
import ./place { Place }

// What's in a file, and the name that its lines' places give it.
pub data Source { bytes: [u8], name: Str? = none }

pub data Line { place: read Place, keyword: Str, rest: Str }
pub data Mistake { place: Place, reason: Text }

Mistake is Shown {
  fn text(self) -> Text { "{@place}: {@reason}" }
}

// A comment's keyword is #, and its rest is all that follows, even a blank.
pub fn Line.is_comment(self) -> Bool { @keyword == "#" }

pub fn Line.mistake(self, reason: Str) -> Mistake { Mistake { place: @place, reason } }

// Each line is handled before the next is looked at, so the first mistake is the one that's found.
pub fn each_line<E>(source: Source, handle: fn(Line) fails E) {
  var place = Place { file_name: source.name, line_number: 0 }
  for bytes in source.bytes.split('\n') {
    place.line_number += 1
    text = bytes.utf8() else fail Mistake { place, reason: "the line isn't UTF-8" }
    line = without_leading_marks(text).trim()
    if has_line_break(line) {
      fail Mistake { place, reason: "the line has a line break that isn't LF or CR LF" }
    }

    // Only a whole line can be a comment, since # is also a triple bond.
    if line.strip_prefix("#") is some(rest) {
      handle(Line { place, keyword: "#", rest })
    } else if line.words().first() is some(keyword) {
      handle(Line { place, keyword, rest: line[keyword.size..].trim() })
    }
  }
}

// Any line may begin with byte order marks, since files that begin with one get joined.
fn without_leading_marks(line: Str) -> Str {
  var rest = line
  while rest.strip_prefix("\u{feff}") is some(shorter) { rest = shorter }
  rest
}

// Editors disagree on whether these end a line, so there's no telling if what follows one belongs
// to the comment or the name before it.
fn has_line_break(line: Str) -> Bool {
  line.chars.any(letter => letter is '\r' | '\u{b}' | '\u{c}' | '\u{85}' | '\u{2028}' | '\u{2029}')
}
