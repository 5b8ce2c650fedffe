// Pairs of switches that only pay together.
import ./contract { Tally }
import ./outlook { Outlook, Switch }
import ./saving { Saving }

// One product of a pair, and what it saves without the other.
pub data Half { id: Int, name: Text, is_made: Bool, alone: Saving }

// Each saving is measured from the board with neither product switched, so a pair is still found
// when one half of it has been made, or both have.
pub type Pair { pub readonly first: Half, pub readonly second: Half, pub readonly together: Saving }
  claim @first.alone.net() <= 0 and @second.alone.net() <= 0 and @together.net() > 0

// The names that each product is paired with, by its id.
pub fn partners_in(pairs: [Pair]) -> Map<Int, List<Text>> {
  var partners = Map<Int, List<Text>>()
  for pair in pairs {
    partners.get_or_insert(pair.first.id, []).push(pair.second.name)
    partners.get_or_insert(pair.second.id, []).push(pair.first.name)
  }

  partners
}

// Lists the pairs, with the best first. Neither the list nor a pair follows the order of the cards.
pub fn find_pairs(outlook: Outlook, switches: [Switch]) -> List<Pair> {
  by_id = switches.sorted_by(switch => switch.product.id)
  var pairs = List<Pair>()
  for at, second in by_id {
    for first in by_id[..at] {
      if could_pair(first, second) and pair_of(outlook, first, second) is some(pair) {
        pairs.push(pair)
      }
    }
  }

  pairs.sort_by(pair => -pair.together.net())
  pairs
}

// This rules out most pairs cheaply. In a pair, each half pays just when the other has been made,
// and there's a contract that both of them touch.
fn could_pair(first: Switch, second: Switch) -> Bool {
  if (first.saving.net() > 0) != second.is_made() { return false }
  if (second.saving.net() > 0) != first.is_made() { return false }
  for at, tally in first.change.tallies {
    if tally != untouched and second.change.tallies[at] != untouched { return true }
  }

  false
}

const untouched = Tally { counted: 0, whole: 0, rebated: 0 }

fn pair_of(outlook: Outlook, first: Switch, second: Switch) -> Pair? {
  neither = if second.is_made() { first.without.minus(second.change) } else { first.without }
  only_first = neither.plus(first.change)
  first_alone = Saving.between(neither, only_first, outlook.contracts)
  if first_alone.net() > 0 { return none }
  together = Saving.between(neither, only_first.plus(second.change), outlook.contracts)
  if together.net() <= 0 { return none }
  second_alone = Saving.between(neither, neither.plus(second.change), outlook.contracts)
  if second_alone.net() > 0 { return none }
  Pair { first: half(first, first_alone), second: half(second, second_alone), together }
}

fn half(switch: Switch, alone: Saving) -> Half {
  Half { id: switch.product.id, name: switch.product.name(), is_made: switch.is_made(), alone }
}
