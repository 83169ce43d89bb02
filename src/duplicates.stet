// Finds the molecules that were entered more than once.
import ./card { Card }
import ./sameness { is_renumbering }

// For each card, returns the position of the first card with its code. That's its own position
// unless it's a duplicate.
pub fn originals(cards: [Card]) -> List<Size> {
  claim result.size == cards.size
  claim every at, first in result { first <= at and cards[first].code == cards[at].code }
  claim every at, first in result {
    every earlier in 0..first { cards[earlier].code != cards[at].code }
  }

  // Whatever the codes say, a duplicate and its original can be renumbered into one molecule.
  claim every at, first in result {
    is_renumbering(cards[first].molecule, cards[first].recovered, cards[first].sources)
      and is_renumbering(cards[at].molecule, cards[first].recovered, cards[at].sources)
  }

  var first_by_code = Map<Text, Size>(), firsts = List<Size>()
  for at, card in cards {
    invariant firsts.size == at
    invariant every code, first in first_by_code { first < at and cards[first].code == code }
    invariant every done in 0..at {
      first_by_code.get(cards[done].code) == firsts[done] and firsts[done] <= done
    }

    invariant every done in 0..at { cards[firsts[done]].recovered == cards[done].recovered }

    first = first_by_code.get_or_insert(card.code, at)
    if cards[first].recovered != card.recovered { panic("the old reader read one code two ways") }
    firsts.push(first)
  }

  firsts
}
