// Phrases that several views use.
import locale
import messages
import ../rules/contract { Contract }
import ../rules/money { percent, round_dollars }

const most_named = 3

// Lists a few names, and counts the rest.
pub fn some_of(names: [Text], joined_by: messages.ListType) -> Text {
  if names.size <= most_named + 1 { return locale.list(names, list_type: joined_by) }
  locale.list(names[..most_named] + ["{names.size - most_named} others"], list_type: joined_by)
}

// A threshold, or where a contract stands, in dollars or as a share.
pub fn level(contract: Contract, units: Int) -> Text {
  if contract.basis == :share { percent(units) } else { round_dollars(units) }
}
