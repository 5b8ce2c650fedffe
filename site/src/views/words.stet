// Phrases that several views use.
import locale
import messages

const most_named = 3

// Lists a few names, and counts the rest.
pub fn some_of(names: [Text], joined_by: messages.ListType) -> Text {
  if names.size <= most_named + 1 { return locale.list(names, list_type: joined_by) }
  locale.list(names[..most_named] + ["{names.size - most_named} others"], list_type: joined_by)
}
