// Mistakes in how rules are declared, which stop a caller's build.

import time { Date, Timestamp }
import ./area { Area }
import ./checks { list_checks }
import ./rules {
  area_range, areas_add_up, count, date_range, each_item, includes, length, no_repeats, not_after,
  not_before, registered_title, required, shares_add_up,
}
import ./tests/helpers { blank_characters }
import ./values { Checked, Field, Value, has_sound_cases, has_sound_fields }

// These types are never examined, which would stop the tests from being built.

fn refusal<R: record of Checked>() -> Text {
  _ = has_sound_fields<R>() catch refused { return refused.message }
  "accepted"
}

fn case_refusal<V: variant of Checked>() -> Text {
  _ = has_sound_cases<V>() catch refused { return refused.message }
  "accepted"
}

const new_year = Date { year: 2027, month: 1, day: 1 }

type Name = distinct Text

data Sized<T> { it: T }
data Counted<T> { it: T }
data Titled<T> { it: T }
data Dated<T> { it: T }
data Measured<T> { it: T }

Sized<T: Checked> is Checked {
  it as [required("Give it."), length("Shorten it.", at_most: 9)]
}

Counted<T: Checked> is Checked { it as [count("Add one.", at_least: 1, at_most: 1)] }
Titled<T: Checked> is Checked { it as [registered_title("No such title.")] }
Dated<T: Checked> is Checked { it as [date_range("Too early.", earliest: new_year)] }

Measured<T: Checked> is Checked {
  it as [area_range("Resurvey.", at_least: "1 ha", at_most: "10000 m²")]
}

test "a rule has to fit its field's type" {
  expect refusal<Sized<Name?>>() == "accepted"
  expect refusal<Sized<Str>>() == "accepted"
  expect refusal<Counted<[Int; 2]>>() == "accepted"
  expect refusal<Counted<[Int]>>() == "accepted"
  expect refusal<Dated<Date>>() == "accepted"
  expect refusal<Measured<Area?>>() == "accepted"

  expect refusal<Sized<List<Text>>>() == "Rule 2 on `it` is only for text."
  expect refusal<Counted<Text>>() == "Rule 1 on `it` is only for a list."
  expect refusal<Titled<Int>>() == "Rule 1 on `it` is only for text."
  expect refusal<Dated<Moment>>() == "Rule 1 on `it` is only for a date."
  expect refusal<Measured<F64>>() == "Rule 1 on `it` is only for an area."
}

data Listed<T> { it: T }

Listed<T: Checked> is Checked { it as [each_item(length("Shorten it.", at_most: 9))] }

test "a rule for each item has to fit the items" {
  expect refusal<Listed<List<Text?>?>>() == "accepted"
  expect refusal<Listed<Text>>() == "Rule 1 on `it` is only for a list's items."
  expect refusal<Listed<List<List<Text>>>>() == "Rule 1 on `it` is only for text."
}

type Role = lessor | lessee
type Side = buyer | seller

data Cast<T> { it: T }
data Playing<T> { role: T, understudies: List<Playing<T>> }

Cast<T: Checked> is Checked { it as [includes("Name a lessor.", "role", "lessor")] }

test "a required party has to be one that the list could hold" {
  expect refusal<Cast<List<Playing<Role>>>>() == "accepted"
  expect refusal<Cast<List<Playing<Text?>>>>() == "accepted"
  expect refusal<Cast<List<Role>>>() == "Rule 1 on `it` is only for a list of records."
  expect refusal<Cast<List<(Role, Text)>>>()
    == "Rule 1 on `it` names `role`, which the list's items don't have."
  expect refusal<Cast<List<Playing<Side>>>>()
    == "Rule 1 on `it` asks for \"lessor\", which `role` can never be."
  expect refusal<Cast<List<Playing<Int>>>>().ends_with("which `role` can never be.")
  expect refusal<Cast<List<Playing<Date>>>>().ends_with("which `role` can never be.")
}

data Unnamed { it: List<(Int, Text)> }

Unnamed is Checked { it as [includes("Name a lessor.", "", "lessor")] }

test "a tuple's value can't be named by an empty name" {
  expect refusal<Unnamed>() == "Rule 1 on `it` names ``, which the list's items don't have."
}

data Lot<T> { part: T }
data Distinct<T> { it: T }
data DistinctLots<T> { it: T }

Distinct<T: Checked> is Checked { it as [no_repeats("List it once.")] }
DistinctLots<T: Checked> is Checked { it as [no_repeats("List it once.", field: "part")] }

test "a rule against repeats has to name a text in each item, or none if the items are texts" {
  expect refusal<Distinct<List<Name?>?>>() == "accepted"
  expect refusal<DistinctLots<List<Lot<Str?>?>>>() == "accepted"
  expect refusal<Distinct<Text>>() == "Rule 1 on `it` is only for a list."
  expect refusal<Distinct<List<Lot<Text>>>>()
    == "Rule 1 on `it` names no field, so each item has to be text."
  expect refusal<Distinct<List<List<Text>>>>().ends_with("so each item has to be text.")
  expect refusal<DistinctLots<List<Text>>>()
    == "Rule 1 on `it` names `part`, but the list's items aren't records."
  expect refusal<DistinctLots<List<Playing<Text>>>>()
    == "Rule 1 on `it` names `part`, which the list's items don't have."
  expect refusal<DistinctLots<List<Lot<Role>>>>()
    == "Rule 1 on `it` names `part`, which isn't text."
  expect refusal<DistinctLots<List<Lot<List<Text>>>>>().ends_with("which isn't text.")
}

data Divided<Whole, T> { whole: Whole, it: T }
data DividedLots<T> { whole: Area, it: T }
data Wholeless { it: List<Lot<Area>> }
type DividedCase = parts(List<Area>) | undivided

Divided<Whole: Checked, T: Checked> is Checked { it as [areas_add_up("Resurvey.", "whole")] }
DividedLots<T: Checked> is Checked { it as [areas_add_up("Resurvey.", "whole", "part")] }

Wholeless is Checked {
  it as [areas_add_up("Resurvey.", whole: "part", field: "part")]
}

DividedCase is Checked { parts as [areas_add_up("Resurvey.", whole: "parts")] }

test "a rule that areas add up has to name an area in each item, or none if the items are areas" {
  expect refusal<Divided<Area?, List<Area?>?>>() == "accepted"
  expect refusal<DividedLots<List<Lot<Area?>?>>>() == "accepted"
  expect refusal<Divided<Area, Area>>() == "Rule 1 on `it` is only for a list."
  expect refusal<Divided<Area, List<Lot<Area>>>>().ends_with("so each item has to be an area.")
  expect refusal<DividedLots<List<Area>>>().ends_with("but the list's items aren't records.")
  expect refusal<DividedLots<List<Playing<Area>>>>().ends_with("which the list's items don't have.")
  expect refusal<DividedLots<List<Lot<Text>>>>().ends_with("names `part`, which isn't an area.")
}

test "the whole has to be an area in the same record as the list" {
  expect refusal<Divided<Text, List<Area>>>()
    == "Rule 1 on `it` names `whole` as its whole, which isn't an area in its record."
  expect refusal<Divided<List<Area>, List<Area>>>().ends_with("isn't an area in its record.")
  expect refusal<Wholeless>().ends_with("isn't an area in its record.")
  expect case_refusal<DividedCase>().ends_with("isn't an area in its record.")
}

data Held<T> { it: T }
data HeldInLots<T> { it: T }

Held<T: Checked> is Checked { it as [shares_add_up("Restate them.")] }
HeldInLots<T: Checked> is Checked { it as [shares_add_up("Restate them.", field: "part")] }

test "a rule that shares add up has to name a text in each item, or none if the items are texts" {
  expect refusal<Held<List<Text?>?>>() == "accepted"
  expect refusal<HeldInLots<List<Lot<Text?>?>>>() == "accepted"
  expect refusal<Held<Text>>() == "Rule 1 on `it` is only for a list."
  expect refusal<Held<List<F64>>>().ends_with("so each item has to be text.")
  expect refusal<HeldInLots<List<Playing<Text>>>>().ends_with("which the list's items don't have.")
  expect refusal<HeldInLots<List<Lot<Area>>>>().ends_with("names `part`, which isn't text.")
}

data Term<Start, End> { start: Start, end: End }
data Misspelled { start: Date, end: Date }
data Circular { end: Date }

Term<Start: Checked, End: Checked> is Checked { end as [not_before("Too early.", "start")] }
Misspelled is Checked { start as [not_after("Too late.", "ends")] }
Circular is Checked { end as [not_after("Too late.", "end")] }

test "a date can only be compared with another date in its record" {
  expect refusal<Term<Date?, Date>>() == "accepted"
  expect refusal<Term<Date, Text>>() == "Rule 1 on `end` is only for a date."
  expect refusal<Term<Text, Date>>().contains("names `start`, which isn't another date")
  expect refusal<Misspelled>().contains("names `ends`, which isn't another date")
  expect refusal<Circular>().contains("names `end`, which isn't another date")
}

data Unworded { name: Text }
data Unlimited { name: Text }
data Backwards { area: Area }

Unworded is Checked { name as [required(" ")] }
Unlimited is Checked { name as [length("Shorten it.")] }

Backwards is Checked {
  area as [area_range("Resurvey.", at_least: "1 ha", at_most: "2 acres")]
}

test "a rule needs wording, and a range that something is in" {
  expect refusal<Unworded>() == "Rule 1 on `name` has no wording."
  expect refusal<Unlimited>() == "Rule 1 on `name` has no limits."
  expect refusal<Backwards>() == "Rule 1 on `area` has its limits the wrong way round."
}

data UnseenWording { name: Text }

UnseenWording is Checked { name as [required("\u{ad}")] }

test "wording that can't be seen is no wording" {
  expect refusal<UnseenWording>() == "Rule 1 on `name` has no wording."
}

test "no character that leaves the page blank can be a rule's wording" {
  for c in blank_characters() {
    field = Declared { name: "it", kind: :text, rules: [required("{c}")], place: none }
    expect refuse_mistakes([field]) fails Refused { message: "Rule 1 on `it` has no wording.", .. }
  }
}

data BackwardsCount { names: List<Text> }
data BackwardsDates { signed: Date }
data OneDay { signed: Date }

const new_years_eve = Date { year: 2026, month: 12, day: 31 }

BackwardsCount is Checked { names as [count("Recount.", at_least: 2, at_most: 1)] }

BackwardsDates is Checked {
  signed as [date_range("Sign again.", new_year, new_years_eve)]
}

OneDay is Checked { signed as [date_range("Sign again.", new_year, new_year)] }

test "a count's or a date's limits may be equal, but not the wrong way round" {
  expect refusal<BackwardsCount>() == "Rule 1 on `names` has its limits the wrong way round."
  expect refusal<BackwardsDates>() == "Rule 1 on `signed` has its limits the wrong way round."
  expect refusal<OneDay>() == "accepted"
}

type Empty = unknown | known(Text)
type Numbered = lot(Int) | whole

Empty is Checked { unknown as [required("Find out.")] }
Numbered is Checked { lot as [length("Shorten it.", at_most: 9)] }

test "a case's rules have to fit the one value that it holds" {
  expect case_refusal<Empty>() == "`unknown` can only have rules if it holds exactly one value."
  expect case_refusal<Numbered>() == "Rule 1 on `lot` is only for text."
}

// Counts the rules that the build accepts on a field of this type, and walks the value under each.
fn accepted_rules<T: Checked>(value: T) -> Int {
  plain = [
    required("w"),
    includes("w", "role", "lessor"),
    length("w", at_most: 1),
    count("w", at_most: 1),
    date_range("w", latest: new_year),
    not_before("w", "other"),
    not_after("w", "other"),
    area_range("w", at_most: "1 ha"),
    registered_title("w"),
    areas_add_up("w", "whole"),
    areas_add_up("w", "whole", "role"),
    shares_add_up("w"),
    shares_add_up("w", "role"),
    no_repeats("w"),
    no_repeats("w", "role"),
  ].list()

  var accepted = 0
  for rule in plain + plain.map(rule => each_item(rule)) {
    rules = [rule]
    refuse_mistakes([
      Declared { name: "it", kind: T.kind(1), rules, place: none },
      Declared { name: "other", kind: :date, rules: [], place: none },
      Declared { name: "whole", kind: :area, rules: [], place: none },
    ]) catch _ {
      continue
    }

    accepted += 1
    record = Value.record([
      Field { name: "it", rules, value: Checked.as_value(value) },
      Field { name: "other", rules: [], value: :date(new_year) },
      Field { name: "whole", rules: [], value: :area("1 ha") },
    ])

    expect list_checks(record).size == 1
  }

  accepted
}

// The proofs stop where the walk panics at a rule that doesn't fit, so this tries each pairing.
test "every rule that the build accepts is judged" {
  area: Area = "1 acre"
  party = Playing<Role> { role: :lessor, understudies: [] }
  expect accepted_rules<Text>("x") == 3
  expect accepted_rules<Str>("x") == 3
  expect accepted_rules<Name?>(Name("x")) == 3
  expect accepted_rules(new_year) == 4
  expect accepted_rules(area) == 2
  expect accepted_rules(7) == 1
  expect accepted_rules(Timestamp.from_nanos(0)) == 1
  expect accepted_rules<Url>("/plans/1") == 1
  expect accepted_rules<Path>("scans/1.pdf") == 1
  expect accepted_rules(Role.lessor) == 1
  expect accepted_rules(party) == 1
  expect accepted_rules<List<u8?>>([some(7)]) == 3
  expect accepted_rules<List<List<u8>>>([[7]]) == 4
  expect accepted_rules<List<Text>>(["x"]) == 7
  expect accepted_rules<List<Playing<Text>>>([Playing { role: "1", understudies: [] }]) == 6
  expect accepted_rules<[Date]>([new_year]) == 6
  expect accepted_rules<[Area; 1]>([area]) == 5
  expect accepted_rules<List<List<Area>>>([[area]]) == 5
  expect accepted_rules<List<Playing<Area>>>([Playing { role: area, understudies: [] }]) == 4
  expect accepted_rules<List<Playing<Role>>>([party]) == 4
  expect accepted_rules<List<List<Playing<Role>>>>([[party]]) == 5
}
