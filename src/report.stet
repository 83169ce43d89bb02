// Lays out what the command prints.
import printf
import ./card { Card }
import ./entries { Entry }
import ./molecule { BondKind, Molecule }
import ./parts

// For each entry, `cards` has its card, and `originals` the first entry with the same molecule.
pub fn report(entries: [Entry], cards: [Card], originals: [Size]) -> Text {
  require entries.size == cards.size == originals.size

  var text = "", duplicates = List<Text>()
  for at, entry in entries {
    text.add("{card_text(entry, cards[at])}\n")
    if originals[at] != at {
      duplicates.push("  {title(entry)} is the same as {title(entries[originals[at]])}\n")
    }
  }

  molecule_count = entries.size.with_noun("molecule", "molecules")
  duplicate_count = duplicates.size.with_noun("duplicate", "duplicates")
  "{text}{molecule_count}, {duplicate_count}\n{duplicates.join("")}"
}

fn card_text(entry: Entry, card: Card) -> Text {
  """
    {title(entry)}
      code    {card.code}
      balls   {balls_text(card.entered)}
      sticks  {sticks_text(card.entered)}

    """
}

// Two entries may have one name, so the line tells them apart.
fn title(entry: Entry) -> Text {
  "{printf.replace_control_chars(entry.name)} (line {entry.line_number})"
}

// Lists carbon, then hydrogen, and then the rest in alphabetical order.
fn balls_text(molecule: Molecule) -> Text {
  parts.balls(molecule)
    .entry_list()
    .sorted_by(ball => (ball.key != "C", ball.key != "H", ball.key[..]))
    .map(ball => "{ball.value} {ball.key}")
    .join(", ")
}

fn sticks_text(molecule: Molecule) -> Text {
  var bonds = List<Text>()
  for kind in BondKind.all {
    count = parts.bond_count(molecule, kind)
    if count > 0 {
      bonds.push(count.with_noun("{kind.name} bond", "{kind.name} bonds"))
    }
  }

  total = parts.sticks(molecule)
  if bonds.is_empty() { "{total}" } else { "{total}, for {bonds.join(" and ")}" }
}
