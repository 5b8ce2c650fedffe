import random
import unicode

// What pasted text has between its words: a space, a tab, a line break, and the no-break, narrow,
// thin and ideographic spaces.
const spaces: List<Text> = [" ", "\t", "\n", "\u{a0}", "\u{202f}", "\u{2009}", "\u{3000}"]

// And what it has that doesn't show: a zero-width space, a soft hyphen, a word joiner and two marks
// of direction.
const unseen: List<Text> = ["", "\u{200b}", "\u{ad}", "\u{2060}", "\u{200e}", "\u{202c}"]

// These words, with some of both kinds of thing around and between their letters.
fn pasted(words: Str, seed: u32) -> Text {
  var rng = random.new(seed), text = ""
  for letter in " {words} ".chars {
    text.add(unseen[rng.below(unseen.size)])
    if letter == ' ' {
      for _ in 0..=rng.below(2) { text.add(spaces[rng.below(spaces.size)]) }
    } else {
      text.add(if rng.below(2) == 0 { "{letter}" } else { unicode.upper("{letter}") })
    }
  }

  text
}

test "names match just when they read the same, however they were pasted" (seed: u32, other: u32) {
  names = ["Acme", "Acme Medical", "Acme Médical", "AcmeMedical", "Acme Medical 2"]
  for one in names {
    for another in names {
      expect named(pasted(one, seed)).matches(named(pasted(another, other))) == (one == another)
    }
  }
}

// More that doesn't show: a byte-order mark, a Hangul filler, a variation selector, a tag, two
// control codes, an annotation mark and a Braille blank.
const rarer: List<Text> = [
  "\u{feff}",
  "\u{3164}",
  "\u{fe0f}",
  "\u{e0041}",
  "\u{1}",
  "\u{7f}",
  "\u{fff9}",
  "\u{2800}",
]

// Text that looks blank.
pub fn nothing_seen(picks: [u8]) -> Text {
  choices = spaces + unseen + rarer
  picks.map(pick => choices[Int(pick) % choices.size]).join("")
}

test "text is a name just if some of it shows" (before: List<u8>, after: List<u8>) {
  for middle in ["", "a", "7", "-", "é", "李", "ع", "✓"] {
    typed = nothing_seen(before) + middle + nothing_seen(after)
    expect (Name.of(typed) is none) == middle.is_empty()
  }
}
