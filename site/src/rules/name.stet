import text_search
import unicode

// A name that someone typed. Contracts find their products by supplier and category, so a stray
// capital, space or invisible mark mustn't make two suppliers out of one. Names are matched by
// their keys.
pub type Name { pub readonly text: Text, pub readonly key: Text }

// Whether any of it can be seen, so that it isn't only spaces and invisible marks.
pub fn shows(text: Str) -> Bool { not unicode.trim_where(text, is_unseen).is_empty() }

const braille_blank = '\u{2800}'

fn is_unseen(char: Char) -> Bool {
  char.is_space()
    or unicode.is_default_ignorable(char)
    or unicode.category(char) is :control | :format
    or char == braille_blank
}

// Returns none for a blank, or for what looks like one.
pub fn Name.of(typed: Str) -> Name? {
  claim if result is some(name) { shows(name.text) }

  name = try as_saved(typed)
  if shows(name.text) { name } else { none }
}

// An older board may have a name that doesn't show, and still has to open with the same total.
fn as_saved(written: Str) -> Name? {
  text = unicode.trim(written).words().list().join(" ")
  if text.is_empty() { return none }
  Name { key: key_of(text), text }
}

fn key_of(text: Str) -> Text { as_seen(unicode.name_key(text)) }

// The words that show, with one plain space between them.
pub fn as_seen(text: Str) -> Text {
  unicode.words(text)
    .map(word => unicode.split_where(word, unicode.is_default_ignorable).join(""))
    .filter(word => not word.is_empty())
    .join(" ")
}

// For a name that's written in the source.
pub fn named(text: Str) -> Name { Name.of(text) else panic("a name can't be blank") }

// Another name, for something whose own is taken.
pub fn Name.again(self) -> Name {
  text = "{@text} (again)"
  Name { key: key_of(text), text }
}

pub fn Name.matches(self, other: Name) -> Bool { @key == other.key }

// What to sort by. Case is ignored, and an accent only settles a tie.
pub fn Name.alphabetical(self) -> (Text, Text) { (text_search.fold(@key), @key) }

// One spelling of each name, in alphabetical order.
pub fn distinct_names(names: [Name]) -> List<Name> {
  var spellings = Map<Text, Name>()
  for name in names.sorted_by(name => name.key) { _ = spellings.get_or_insert(name.key, name) }
  spellings.values()
}

pub fn distinct_texts(names: [Name]) -> List<Text> { distinct_names(names).map(name => name.text) }

pub Name is StandIn {
  fn stand_in(self) -> Text { @text }

  rejection = "can't be blank"

  fn from_stand_in(take text: Text) -> Name? { as_saved(text) }
}

expect named(" acme   MEDICAL ").matches(named("Acme Medical"))
expect not named("Acme").matches(named("Acme Medical"))
expect named(" Acme   Medical ").text == "Acme Medical"
expect Name.of(" \u{a0}") is none
expect distinct_texts([named("bolt"), named("Acme"), named("BOLT")]) == ["Acme", "bolt"]
