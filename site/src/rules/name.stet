import unicode

// A name that someone typed. Contracts find their products by supplier and category, so a stray
// capital or space mustn't make two suppliers out of one. Names are matched by their keys.
pub type Name { pub readonly text: Text, pub readonly key: Text }

// Returns none for a blank.
pub fn Name.of(typed: Str) -> Name? {
  text = unicode.trim(typed).words().list().join(" ")
  if text.is_empty() { return none }
  Name { key: unicode.name_key(text), text }
}

// For a name that's written in the source.
pub fn named(text: Str) -> Name { Name.of(text) else panic("a name can't be blank") }

pub fn Name.matches(self, other: Name) -> Bool { @key == other.key }

// One spelling of each name, in alphabetical order.
pub fn distinct_texts(names: [Name]) -> List<Text> {
  var spellings = Map<Text, Text>()
  for name in names.sorted_by(name => name.key) { _ = spellings.get_or_insert(name.key, name.text) }
  spellings.values()
}

pub Name is StandIn {
  fn stand_in(self) -> Text { @text }

  rejection = "can't be blank"

  fn from_stand_in(take text: Text) -> Name? { Name.of(text) }
}

expect named(" acme   MEDICAL ").matches(named("Acme Medical"))
expect not named("Acme").matches(named("Acme Medical"))
expect named(" Acme   Medical ").text == "Acme Medical"
expect Name.of(" \u{a0}") is none
expect distinct_texts([named("bolt"), named("Acme"), named("BOLT")]) == ["Acme", "bolt"]
