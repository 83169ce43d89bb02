fn place_text(file_name: Str?, line_number: Int) -> Text { "{Place { file_name, line_number }}" }

test place_text {
  none, 7                  => "line 7"
  "week/2.txt", 1234       => "week/2.txt line 1234"
  `./é "a" \b.txt`, 1      => `./é "a" \b.txt line 1`
  "a\tb\n\u{1b}[2J.txt", 1 => "a\u{fffd}b\u{fffd}\u{fffd}[2J.txt line 1"
}
