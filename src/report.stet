// Lays out what the command prints.
import printf
import ./card { Card }
import ./entries { Entry }

// `cards` has one card for each entry.
pub fn report(entries: [Entry], cards: [Card]) -> Text {
  require entries.size == cards.size

  List.filled_by(cards.size, at => card_text(entries[at], cards[at])).join("\n")
}

fn card_text(entry: Entry, card: Card) -> Text {
  """
    {title(entry)}
      code    {card.code}

    """
}

// Two entries may have one name, so the line tells them apart.
fn title(entry: Entry) -> Text {
  "{printf.replace_control_chars(entry.name)} (line {entry.line_number})"
}
