// Lays out what the command prints.
import printf
import ./boxes { are_enough, fewest_boxes }
import ./card { Card }
import ./entries { Entry }
import ./fit { Misfit, fits }
import ./kit { Kit }
import ./molecule { BondKind, Element }
import ./parts { Parts }

// For each entry, `cards` has its card, and `originals` the first entry with the same molecule.
pub fn report(entries: [Entry], cards: [Card], originals: [Size], kit: Kit?) -> Text {
  require entries.size == cards.size == originals.size

  // With a kit, there are no cards unless every atom fits.
  proved require if kit is some(box) {
    every card in cards { fits(card.molecule, box) }
  }

  var text = "", duplicates = List<Text>()
  for at, entry in entries {
    text.add("{card_text(entry, cards[at], kit)}\n")
    if originals[at] != at {
      duplicates.push("  {title(entry)} is the same as {title(entries[originals[at]])}\n")
    }
  }

  molecule_count = entries.size.with_noun("molecule", "molecules")
  duplicate_count = duplicates.size.with_noun("duplicate", "duplicates")
  text.add("{molecule_count}, {duplicate_count}\n{duplicates.join("")}")
  if kit is not none and not cards.is_empty() {
    text.add("\nall models at once\n{parts_text(Parts.pooled(cards, originals), kit)}")
  }

  text
}

fn card_text(entry: Entry, card: Card, kit: Kit?) -> Text {
  "{title(entry)}\n  code    {card.code}\n{parts_text(Parts.of(card.molecule), kit)}"
}

fn parts_text(parts: Parts, kit: Kit?) -> Text {
  var text = "  balls   {balls_text(parts)}\n  sticks  {sticks_text(parts)}\n"
  if kit is some(box) { text.add("  boxes   {boxes_text(parts, box)}\n") }
  text
}

// Two entries may have one name, so the place tells them apart.
fn title(entry: Entry) -> Text { "{printf.replace_control_chars(entry.name)} ({entry.place})" }

fn balls_text(parts: Parts) -> Text {
  listed_balls(parts).map(ball => "{ball.value} {ball.key}").join(", ")
}

// Lists carbon, then hydrogen, and then the rest in alphabetical order.
fn listed_balls(parts: Parts) -> List<MapEntry<Element, Int>> {
  // Each element is listed once, with all of its balls.
  claim every element, _ in parts.balls {
    any ball in result { ball.key == element }
  }

  claim result.all_distinct(ball => ball.key)
  claim every ball in result { ball.value > 0 and parts.balls.get(ball.key) == ball.value }

  parts.balls.entry_list().sorted_by(ball => (ball.key != "C", ball.key != "H", ball.key[..]))
}

// Says how many bonds there are of one kind, or nothing if there are none.
spec fn mention(count: Int, noun: Str) -> [[u8]] {
  if count == 0 { return [] }
  [decimal_with_commas(count) + " " + noun + if count == 1 { "" } else { "s" }]
}

fn sticks_text(parts: Parts) -> Text {
  spec singles = parts.bond_count(:single)
  spec doubles = parts.bond_count(:double)
  spec triples = parts.bond_count(:triple)
  spec mentions = mention(singles, "single bond")
    + mention(doubles, "double bond")
    + mention(triples, "triple bond")
  claim result
    == signed_decimal(singles + 2 * doubles + 3 * triples)
      + if singles + doubles + triples == 0 { "" } else { ", for " + mentions.join(" and ") }

  var bonds = List<Text>()
  for at, kind in BondKind.all {
    invariant bonds
      == (if at > 0 { mention(singles, "single bond") } else { [] })
        + (if at > 1 { mention(doubles, "double bond") } else { [] })
        + (if at > 2 { mention(triples, "triple bond") } else { [] })

    count = parts.bond_count(kind)
    if count > 0 {
      bonds.push(count.with_noun("{kind.name} bond", "{kind.name} bonds"))
    }
  }

  total = parts.sticks()
  if bonds.is_empty() { "{total}" } else { "{total}, for {bonds.join(" and ")}" }
}

fn boxes_text(parts: Parts, kit: Kit) -> Text {
  // The number that's written is enough, and one fewer isn't.
  claim any stated: Int {
    are_enough(stated, parts, kit)
      and not are_enough(stated - 1, parts, kit)
      and if stated <= 1 {
        result == signed_decimal(stated)
      } else {
        (signed_decimal(stated) + ", as one is short of ").is_prefix_of(result)
      }
  }

  boxes = fewest_boxes(parts, kit)
  if boxes <= 1 { "{boxes}" } else { "{boxes}, as one is short of {shortage_text(parts, kit)}" }
}

// Says what one box lacks.
fn shortage_text(parts: Parts, kit: Kit) -> Text {
  var lacking = List<Text>()
  for ball in listed_balls(parts) {
    short = ball.value - kit.balls[ball.key].count
    if short > 0 { lacking.push("{short} {ball.key}") }
  }

  if parts.sticks() > kit.sticks { lacking.push(stick_count(parts.sticks() - kit.sticks)) }
  lacking.join(", ")
}

pub fn misfit_text(entry: Entry, misfit: Misfit, kit: Kit) -> Text {
  element = entry.molecule.atoms[misfit.atom]
  problem = if kit.balls.get(element) is some(ball) {
    "has {stick_count(misfit.sticks)}, but takes {ball.takes.map(load => "{load}").join(" or ")}"
  } else {
    "isn't in the kit"
  }

  name = printf.replace_control_chars(entry.name)
  "{entry.place}: {name}: atom {misfit.atom + 1} ({element}) {problem}"
}

// Unlike with_noun, this writes no commas.
fn stick_count(count: Int) -> Text {
  if count == 1 { "1 stick" } else { "{count} sticks" }
}
