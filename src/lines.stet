// Splits a file into lines that each begin with a keyword, and skips blank lines and comments.

pub data Line { number: Int, keyword: Str, rest: Str }
pub data Mistake { line_number: Int, reason: Text }

pub fn Line.mistake(self, reason: Str) -> Mistake { Mistake { line_number: @number, reason } }

// Each line is handled before the next is looked at, so the first mistake is the one that's found.
pub fn each_line<E>(input: [u8], handle: fn(Line) fails E) {
  var line_number = 0
  for bytes in (input.strip_prefix("\u{feff}") else input).split('\n') {
    line_number += 1
    line = bytes.trim().utf8() else fail Mistake { line_number, reason: "the line isn't UTF-8" }
    if has_line_break(line) {
      fail Mistake { line_number, reason: "the line has a line break that isn't LF or CR LF" }
    }

    // Only a whole line can be a comment, since # is also a triple bond.
    if line.is_empty() or line.starts_with("#") { continue }

    keyword = line.words().first() else panic("a line that isn't blank has a word")
    handle(Line { number: line_number, keyword, rest: line[keyword.size..].trim() })
  }
}

// Editors disagree on whether these end a line, so there's no telling if what follows one belongs
// to the comment or the name before it.
fn has_line_break(line: Str) -> Bool {
  line.chars.any(letter => letter is '\r' | '\u{b}' | '\u{c}' | '\u{85}' | '\u{2028}' | '\u{2029}')
}
