// Characters that a reader can't see. The claims share the code's idea of those, so these tests
// take theirs from Unicode's tables.

import requisitions { Checked }
import requisitions/rules { length, registered_title, required }
import ./helpers { blank_characters, characters_with, faults, hidden_characters, notice_for }

data Name { text: Text }
data Description { text: Text }
data Title { text: Text }

Name is Checked {
  may read
  text as [required("Give it.")]
}

// Every text breaks this rule, so its notice says how long it was found to be.
Description is Checked {
  may read
  text as [length("Say more.", at_least: 1_000_000)]
}

Title is Checked {
  may read
  text as [registered_title("No such title.")]
}

fn length_of(text: Str) -> Int? {
  particulars = try notice_for(Description { text }).requisitions[0].particulars
  (try particulars.words().get(1)).replace(",", "").to_int()
}

test "no character that leaves the page blank can fill in a field, or pad its ends" {
  for c in blank_characters() {
    expect faults(Name { text: "{c} {c}" }) == ["text: Give it."]
    expect length_of("{c} {c}ab{c} {c}") == 2
  }
}

test "no hidden character adds to a length, wherever it is" {
  for c in hidden_characters() {
    expect length_of("a{c}{c}o\u{304}{c} {c}한{c}👨\u{200d}👩\u{200d}👧{c}\n{c}z") == 7
  }
}

test "every other letter, mark, number, punctuation mark and symbol counts" {
  blanks = Set.of(blank_characters())
  for c in characters_with(each("L", "M", "N", "P", "S")) {
    if blanks.has(c) { continue }
    expect faults(Name { text: "{c}" }).is_empty()
    expect length_of("{c}") == 1
  }
}

type Piece = letter | accented | syllable | flag | two_words | hidden(u16)

test "a length is what a reader sees, however much is hidden in it" (pieces: List<Piece>) {
  hidden = hidden_characters()
  var text = "", seen = 0
  for piece in pieces {
    (more, size) = match piece {
      :letter => ("a", 1)
      :accented => ("o\u{304}", 1)
      :syllable => ("\u{1112}\u{1161}\u{11ab}", 1)
      :flag => ("🇳🇿", 1)
      :two_words => ("a b", 3)
      :hidden(at) => {
        text.push_char(hidden[at % hidden.size])
        continue
      }
    }

    text.add(more)
    seen += size
  }

  expect length_of(text) == seen
  expect faults(Name { text }).is_empty() == (seen > 0)
}

test "a title is quoted with every blank but a plain space spelled out" {
  for c in blank_characters() {
    shown = if c == ' ' { " " } else { "\\u\{{Int(c).hex(1)}}" }
    expect notice_for(Title { text: "A{c}1" }).requisitions[0].particulars
      == "Lodged: \"A{shown}1\"."
  }
}
