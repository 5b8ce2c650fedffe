// Pairs of switches that only pay together.
import ./choice { Choice }
import ./contract { Contract, Tally }
import ./outlook { Outlook, Switch, one_choice }
import ./saving { Books, Saving, rebates_add_up }
import ./truth
import ./year { Year }

part proofs/pairs

// One product of a pair, and what it saves without the other.
pub data Half { id: Int, name: Text, is_made: Bool, alone: Saving }

// Each saving is measured from the board with neither product switched, so a pair is still found
// when one half of it has been made, or both have.
pub type Pair { pub readonly first: Half, pub readonly second: Half, pub readonly together: Saving }
  claim @first.alone.net() <= 0 and @second.alone.net() <= 0 and @together.net() > 0

// The names that each product is paired with, by its id.
pub fn partners_in(pairs: [Pair]) -> Map<Int, List<Text>> {
  var partners = Map<Int, List<Text>>()
  for pair in pairs {
    partners.get_or_insert(pair.first.id, []).push(pair.second.name)
    partners.get_or_insert(pair.second.id, []).push(pair.first.name)
  }

  partners
}

// The board with each of these two switches made or not, and every other card where it is.
spec fn board(
  outlook: Outlook,
  first: Switch,
  has_first: Bool,
  second: Switch,
  has_second: Bool,
) -> [Choice] {
  truth.board_with_two(
    outlook.products,
    first.product.id,
    if has_first { some(first.on) } else { none },
    second.product.id,
    if has_second { some(second.on) } else { none },
  )
}

spec fn cost(
  outlook: Outlook,
  first: Switch,
  has_first: Bool,
  second: Switch,
  has_second: Bool,
) -> Int {
  truth.cost(board(outlook, first, has_first, second, has_second), outlook.contracts, outlook.year)
}

spec fn only_pay_together(outlook: Outlook, first: Switch, second: Switch) -> Bool {
  neither = cost(outlook, first, false, second, false)
  cost(outlook, first, true, second, false) >= neither
    and cost(outlook, first, false, second, true) >= neither
    and cost(outlook, first, true, second, true) < neither
}

spec fn Half.is_for(self, switch: Switch) -> Bool {
  @id == switch.product.id
    and @name == switch.product.details.name.text
    and @is_made == (switch.product.stage == :switched)
}

// It names these two switches, and its three figures are their true savings.
spec fn Pair.is_for(self, outlook: Outlook, first: Switch, second: Switch) -> Bool {
  (contracts, year) = (outlook.contracts, outlook.year)
  neither = board(outlook, first, false, second, false)
  @first.is_for(first)
    and @second.is_for(second)
    and @first.alone.is_between(
      neither,
      board(outlook, first, true, second, false),
      contracts,
      year,
    )
    and @second.alone.is_between(
      neither,
      board(outlook, first, false, second, true),
      contracts,
      year,
    )
    and @together.is_between(neither, board(outlook, first, true, second, true), contracts, year)
}

spec fn has_pair(pairs: [Pair], first: Switch, second: Switch) -> Bool {
  any pair in pairs {
    pair.first.id == first.product.id and pair.second.id == second.product.id
  }
}

// Lists the pairs, with the best first. Neither the list nor a pair follows the order of the cards.
pub fn find_pairs(outlook: Outlook, switches: [Switch]) -> List<Pair> {
  // Every pair that's listed is real.
  claim if outlook.has_priced_all(switches) {
    every pair in result {
      any first in switches {
        any second in switches {
          first.product.id != second.product.id and pair.is_for(outlook, first, second)
        }
      }
    }
  }

  // None is missed.
  claim if outlook.has_priced_all(switches) {
    every first in switches {
      every second in switches {
        if first.product.id < second.product.id and only_pay_together(outlook, first, second) {
          has_pair(result, first, second)
        }
      }
    }
  }

  by_id = switches.sorted_by(switch => switch.product.id)
  var pairs = List<Pair>()
  prove if outlook.has_priced_all(switches) { outlook.has_priced_all(by_id) }
  for at, second in by_id {
    invariant if outlook.has_priced_all(by_id) { are_real(pairs, outlook, by_id) }
    invariant if outlook.has_priced_all(by_id) {
      every done in 0..at { has_all(pairs, outlook, by_id[..done], by_id[done]) }
    }

    for index, first in by_id[..at] {
      invariant if outlook.has_priced_all(by_id) {
        every done in 0..at { has_all(pairs, outlook, by_id[..done], by_id[done]) }
      }

      invariant if outlook.has_priced_all(by_id) { has_all(pairs, outlook, by_id[..index], second) }

      prove if are_two(outlook, first, second) and only_pay_together(outlook, first, second) {
        may_pair(first, second)
      } by {
        short_cut_misses_nothing(outlook, first, second)
      }

      if could_pair(first, second) and pair_of(outlook, first, second) is some(pair) {
        pairs.push(pair)
      }
    }
  }

  pairs.sort_by(pair => -pair.together.net())
  pairs
}

// This rules out most pairs cheaply. In a pair, each half pays just when the other has been made,
// and there's a contract that both of them touch.
fn could_pair(first: Switch, second: Switch) -> Bool {
  claim if may_pair(first, second) { result }

  if (first.saving.net() > 0) != second.is_made() { return false }
  if (second.saving.net() > 0) != first.is_made() { return false }
  for at, tally in first.change.tallies {
    if tally != untouched and second.change.tallies[at] != untouched { return true }
  }

  false
}

const untouched = Tally { counted: 0, whole: 0, rebated: 0 }

fn pair_of(outlook: Outlook, first: Switch, second: Switch) -> Pair? {
  claim if are_two(outlook, first, second) {
    if result is some(pair) {
      pair.is_for(outlook, first, second)
    } else {
      not only_pay_together(outlook, first, second)
    }
  }

  neither = if second.is_made() { first.without.minus(second.change) } else { first.without }
  prove if are_two(outlook, first, second) {
    neither.are_for(board(outlook, first, false, second, false), outlook.contracts, outlook.year)
  } by {
    without_either(outlook, first, second, neither)
  }

  only_first = neither.plus(first.change)
  proof add_first(outlook, first, second, neither, only_first)
  first_alone = Saving.between(neither, only_first, outlook.contracts)
  if first_alone.net() > 0 { return none }
  both = only_first.plus(second.change)
  proof add_second(outlook, first, true, second, only_first, both)
  together = Saving.between(neither, both, outlook.contracts)
  if together.net() <= 0 { return none }
  only_second = neither.plus(second.change)
  proof add_second(outlook, first, false, second, neither, only_second)
  second_alone = Saving.between(neither, only_second, outlook.contracts)
  if second_alone.net() > 0 { return none }
  Pair { first: half(first, first_alone), second: half(second, second_alone), together }
}

fn half(switch: Switch, alone: Saving) -> Half {
  Half { id: switch.product.id, name: switch.product.name(), is_made: switch.is_made(), alone }
}
