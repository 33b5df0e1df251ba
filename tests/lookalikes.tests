// Which texts are repeats of each other. The claims share the code's idea of that, so these tests
// take theirs from Unicode's tables, and from words whose spellings are written out.

import requisitions { Checked }
import requisitions/rules { no_repeats }
import ./helpers { blank_characters, characters_with, faulted, hidden_characters }

data Pair { texts: [Str; 2] }

Pair is Checked {
  may read
  texts as [no_repeats("List it once.")]
}

fn are_repeats(first: Str, second: Str) -> Bool {
  not faulted(Pair { texts: [first, second] }).is_empty()
}

// Each row has the canonically equivalent spellings of one word, and no two rows are the same word.
const words: List<List<Text>> = [
  ["WK1", "W\u{212a}1"],
  ["wk1"],
  ["WK01"],
  ["ＷＫ１"],
  ["WK 1"],
  ["WK  1"],
  ["WK\t1"],
  ["WK\u{a0}1"],
  ["WK\u{2800}1"],
  ["Tane"],
  ["T\u{101}ne", "Ta\u{304}ne"],
  ["\u{1ec7}", "e\u{323}\u{302}", "e\u{302}\u{323}", "\u{ea}\u{323}"],
  ["a\u{301}\u{304}", "\u{e1}\u{304}"],
  ["a\u{304}\u{301}", "\u{101}\u{301}"],
  ["\u{d55c}", "\u{d558}\u{11ab}", "\u{1112}\u{1161}\u{11ab}"],
]

const blanks = blank_characters()
const hidden = hidden_characters()

// Blanks for a text's ends, and hidden characters with the places where they go inside it.
data Disguise { before: List<u16>, inside: List<(u8, u16)>, after: List<u16> }

fn disguised(word: Str, disguise: Disguise) -> Text {
  var characters = word.char_list()
  for (at, which) in disguise.inside {
    characters.insert(at % (characters.size + 1), hidden[which % hidden.size])
  }

  (disguise.before.map(blank) + characters + disguise.after.map(blank)).map(c => "{c}").join("")
}

// Most blanks are hidden ones, so half of these are drawn from the few that take up room.
fn blank(which: u16) -> Char {
  choices = if which % 2 == 0 { blanks[hidden.size..] } else { blanks[..] }
  choices[which / 2 % choices.size]
}

fn spellings(disguise: Disguise) -> List<(Int, Text)> {
  var found = List<(Int, Text)>()
  for row, word in words {
    found.append(word.map(text => (Int(row), disguised(text, disguise))))
  }

  found
}

test "two texts are repeats exactly when they're the same word, however each is disguised" (
  one: Disguise,
  another: Disguise,
) {
  others = spellings(another)
  for (word, text) in spellings(one) {
    for (other_word, other) in others { expect are_repeats(text, other) == (word == other_word) }
  }
}

test "no blank at an end hides a repeat" {
  for c in blanks { expect are_repeats("WK1", "{c} {c}WK1{c} {c}") }
}

test "no hidden character does, even between two accents that are in the other order" {
  for c in hidden {
    expect are_repeats("W \u{1ec7}1", "W{c} {c}e{c}\u{302}{c}\u{323}{c}1")
  }
}

test "one more character that can be seen always tells two texts apart" {
  unseen = Set.of(blanks)
  for c in characters_with(each("L", "M", "N", "P", "S")) {
    if not unseen.has(c) { expect not are_repeats("WK1", "WK1{c}") }
  }
}
