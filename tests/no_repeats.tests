// The rule that nothing is listed twice.

import requisitions { Checked }
import requisitions/rules { each_item, no_repeats }
import ./helpers { blank_characters, details, notice_for }

data Premises { titles: List<Text?>? }
data Lease { premises: Premises }

Premises is Checked {
  may read
  titles as [no_repeats("List each title once.")]
}

test "each repeated text has a sentence, in order of first appearance, with all of its paths" {
  premises = Premises { titles: ["WK2", "WK1", "WK1", "", "wk1", "", "WK2", "WK1"] }
  expect "{notice_for(Lease { premises })}"
    == "1. premises.titles: List each title once.\n"
      + `   Repeated: "WK2" at premises.titles[1], premises.titles[7].`
      + ` Repeated: "WK1" at premises.titles[2], premises.titles[3], premises.titles[8].`
      + "\n"
}

test "an empty or left-out list has no repeats" {
  expect details(Premises { titles: [] }).is_empty()
  expect details(Premises { titles: none }).is_empty()
}

test "texts that look the same are repeats" {
  other = each("É1 ", " É1", "É\u{200b}1", "E\u{301}1")
  expect details(Premises { titles: ["É1", other] })
    == [`titles: Repeated: "É1" at titles[1], titles[2].`]
}

test "an accent that's a separate character doesn't hide a repeat" {
  expect details(Premises { titles: ["T\u{101}ne", "Tane", "Ta\u{304}ne"] })
    == ["titles: Repeated: \"T\u{101}ne\" at titles[1], titles[3]."]
}

test "texts that are only nearly the same aren't" {
  expect details(Premises { titles: ["É1", each("é1", "É01")] }).is_empty()
}

test "blank and left-out texts are never repeats" {
  blanks: List<Text?> = blank_characters().map(c => some("{c} ")) + [none]
  expect details(Premises { titles: blanks + blanks }).is_empty()
}

test "a repeated text can't forge a requisition, or hide a character" {
  title = "A\"\n2. fee:\u{200b}"
  expect details(Premises { titles: [title, title] })
    == [`titles: Repeated: "A\"\u{a}2. fee:\u{200b}" at titles[1], titles[2].`]
}

data Lot { name: Text = "the same", title: Text? }
data Plan { lots: List<Lot?> }

Plan is Checked {
  may read
  lots as [no_repeats("List each title once.", field: "title")]
}

fn plan_of(titles: [Str]) -> Plan { Plan { lots: titles.map(title => some(Lot { title })) } }

test "a blank at an end, or an invisible character, doesn't hide a repeat" {
  expect details(plan_of(["WK1 ", "WK2", "WK1", "W\u{200b}K1"]))
    == [`lots: Repeated: "WK1 " at lots[1].title, lots[3].title, lots[4].title.`]
  expect details(plan_of(["WK1", "wk1", "WK 1"])).is_empty()
}

type Few = Int where 0 <= it <= 5

test "repeats agree with a search of every pair" (draft: List<Few>) {
  lots: List<Lot?> = draft.map(number => match number {
    0 => none
    1 => some(Lot { title: none })
    2 => some(Lot { title: " " })
    else => some(Lot { title: "WK{number}" })
  })

  var sentences = List<Text>()
  for first, number in draft {
    if number <= 2 or draft[..first].has(number) or draft.count(n => n == number) == 1 { continue }
    var paths = List<Text>()
    for at, other in draft {
      if other == number { paths.push("lots[{at + 1}].title") }
    }

    sentences.push("Repeated: \"WK{number}\" at {paths.join(", ")}.")
  }

  expected: List<Text> = if sentences.is_empty() { [] } else { ["lots: {sentences.join(" ")}"] }
  expect details(Plan { lots }) == expected
}

data Staged { stages: List<List<Lot>> }

Staged is Checked {
  may read
  stages as [each_item(no_repeats("List each title once.", field: "title"))]
}

test "each list in a list of lists is judged by itself" {
  (a, b) = (Lot { title: "A" }, Lot { title: "B" })
  expect details(Staged { stages: [[a, b], [], [b, a, b]] })
    == [`stages[3]: Repeated: "B" at stages[3][1].title, stages[3][3].title.`]
}

type Land = titles(List<Text>) | unregistered

Land is Checked {
  may read
  titles as [no_repeats("List each title once.")]
}

test "a case's list can have the rule" {
  expect details(Land.titles(["A", "A"])) == [`titles: Repeated: "A" at titles[1], titles[2].`]
}
