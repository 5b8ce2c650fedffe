// Phrases that several views use.
import locale
import messages
import ../rules/contract { Contract }
import ../rules/horizon { When }
import ../rules/money { percent, round_dollars }

const most_named = 3

// Lists a few names, and counts the rest.
pub fn some_of(names: [Text], joined_by: messages.ListType) -> Text {
  if names.size <= most_named + 1 { return locale.list(names, list_type: joined_by) }
  locale.list(names[..most_named] + ["{names.size - most_named} others"], list_type: joined_by)
}

// What follows a verb to say which year it's about. This year goes without saying.
pub table in_year(when: When) -> Str {
  :this_year       => ""
  :next_year       => " next year"
  :year_after_next => " the year after next"
}

// A threshold, or where a contract stands, in dollars or as a share.
pub fn level(contract: Contract, units: Int) -> Text {
  if contract.basis == :share { percent(units) } else { round_dollars(units) }
}

// A contract's terms, in a sentence.
pub fn terms(contract: Contract) -> Text {
  supplier = contract.supplier.text
  category =
    contract.category?.text else return "Earned by all spending with {supplier}, and paid on it."
  earned_by = match contract.basis {
    :spend => "spending with {supplier} on {category}"
    :share => "{supplier}'s share of the spending on {category}"
  }

  paid_on = if contract.is_bundled { "in every category" } else { "in that category" }
  "Earned by {earned_by}. Paid on what's bought from {supplier} {paid_on}."
}

test "a long list of names is cut short" with Intl = messages.English {} {
  expect some_of(["A", "B"], :disjunction) == "A or B"
  expect some_of(["A", "B", "C", "D", "E"], :conjunction) == "A, B, C, and 2 others"
}
