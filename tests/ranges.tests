// The rules that keep a length, a count, a date or an area within limits.

import requisitions { Area, AreaUnit, Checked, examine }
import time { Date }
import requisitions/rules {
  area_range, count, date_range, each_item, length, not_after, not_before, required,
}
import ./helpers { day, faulted, notice_for }

data Easement {
  purpose: Text? = none,
  owners: List<Text>? = none,
  signed: Date? = none,
  area: Area? = none,
}

Easement is Checked {
  may read
  purpose as [length("Describe the purpose.", at_least: 3, at_most: 5)]
  owners as [count("Name one or two owners.", at_least: 1, at_most: 2)]
  signed as [date_range("Sign in 2026.", earliest: day("2026-01-01"), latest: day("2026-12-31"))]
  area as [area_range("Keep to the permitted size.", at_least: "1 acre", at_most: "2 ha")]
}

test "an optional field that's left out is in every range" {
  expect notice_for(Easement {}).is_empty()
}

fn is_length_allowed(purpose: Str) -> Bool { faulted(Easement { purpose }).is_empty() }

test is_length_allowed {
  ""                    => false
  "ab"                  => false
  "abc"                 => true
  "ab de"               => true
  "ab  de"              => false
  "abcdef"              => false
  " ab\u{a0}\u{200b}"   => false
  "  abcde\n"           => true
  "Ōtāki"               => true
  "O\u{304}ta\u{304}ki" => true
  "a\u{200b}b"          => false
  "ab\u{0}"             => false
  "ac\u{ad}res"         => true
}

test "a count includes its limits" {
  size = each(0..5)
  expect faulted(Easement { owners: List.filled(size, "Ann") }).is_empty() == (size is 1 | 2)
}

fn is_date_allowed(text: Str) -> Bool { faulted(Easement { signed: day(text) }).is_empty() }

test is_date_allowed {
  "0001-06-15" => false
  "2025-12-31" => false
  "2026-01-01" => true
  "2026-12-31" => true
  "2027-01-01" => false
  "9999-06-15" => false
}

fn is_area_allowed(area: Area) -> Bool { faulted(Easement { area }).is_empty() }

test is_area_allowed {
  "4046.856422399999 m²"  => false
  "4046.8564224 m²"       => true
  "0.40468564224 ha"      => true
  "20000 m²"              => true
  "20000.000000000001 m²" => false
  "4.942107629343 acres"  => true
  "4.942107629344 acres"  => false
}

test "a requisition gives what was lodged and the limits, with areas in the notice's unit" {
  easement = Easement { purpose: "a", owners: [], signed: day("2027-01-07"), area: "0.4 ha" }
  expect "{examine(easement, :acres, _ => false)}" == """
    1. purpose: Describe the purpose.
       Lodged: 1 character. Minimum: 3 characters. Maximum: 5 characters.
    2. owners: Name one or two owners.
       Lodged: 0. Minimum: 1. Maximum: 2.
    3. signed: Sign in 2026.
       Lodged: 2027-01-07. Earliest: 2026-01-01. Latest: 2026-12-31.
    4. area: Keep to the permitted size.
       Lodged: 0.9884 acres (rounded; exactly 0.4 ha). Minimum: 1 acre. Maximum: 4.9421 acres (rounded; exactly 2 ha).

    """
}

test "a notice can be in square metres or hectares too" {
  (unit, particulars) = each(
    (AreaUnit.square_metres, "Lodged: 5 m². Minimum: 4,046.8564224 m². Maximum: 20,000 m²."),
    (AreaUnit.hectares, "Lodged: 0.0005 ha. Minimum: 0.40468564224 ha. Maximum: 2 ha."),
  )

  notice = examine(Easement { area: "5 m²" }, unit, _ => false)
  expect notice.requisitions[0].particulars == particulars
}

data Note { text: Text }

Note is Checked {
  may read
  text as [
    required("Give a note."),
    length("Say more.", at_least: 2),
    length("Say less.", at_most: 9),
  ]
}

test "blank text breaks each rule that it doesn't meet, and a range may have one limit" {
  expect "{notice_for(Note { text: " " })}" == """
    1. text: Give a note.
    2. text: Say more.
       Lodged: 0 characters. Minimum: 2 characters.

    """
  expect notice_for(Note { text: "0123456789" }).requisitions.map(found => found.particulars)
    == ["Lodged: 10 characters. Maximum: 9 characters."]
}

data Term { starts: Date?, reviews: List<Date> = [], ends: Date? }

Term is Checked {
  may read
  reviews as [each_item(not_after("Review the rent within the term.", field: "ends"))]
  ends as [not_before("End the term after it starts.", field: "starts")]
}

test "a date can be limited by another field, and may be the same day" {
  june = day("2027-06-01")
  expect notice_for(Term { starts: june, reviews: [june], ends: june }).is_empty()

  reversed = Term { starts: june, reviews: [day("2027-01-01"), june], ends: day("2027-05-31") }
  expect "{notice_for(reversed)}" == """
    1. reviews[2]: Review the rent within the term.
       Lodged: 2027-06-01. Latest: 2027-05-31.
    2. ends: End the term after it starts.
       Lodged: 2027-05-31. Earliest: 2027-06-01.

    """
}

test "a date that's left out limits nothing" {
  expect notice_for(Term { starts: none, ends: day("0001-01-01") }).is_empty()
  expect notice_for(Term { starts: day("2027-06-01"), reviews: [day("9999-12-31")], ends: none })
    .is_empty()
}

// The same values, under ranges that have only a lower limit or only an upper one.
data Floors { purpose: Text, owners: List<Text>, signed: Date, area: Area }
data Ceilings { purpose: Text, owners: List<Text>, signed: Date, area: Area }

Floors is Checked {
  may read
  purpose as [length("Too short.", at_least: 2)]
  owners as [count("Too few.", at_least: 2)]
  signed as [date_range("Too early.", earliest: day("2002-01-01"))]
  area as [area_range("Too small.", at_least: "2 ha")]
}

Ceilings is Checked {
  may read
  purpose as [length("Too long.", at_most: 2)]
  owners as [count("Too many.", at_most: 2)]
  signed as [date_range("Too late.", latest: day("2002-01-01"))]
  area as [area_range("Too large.", at_most: "2 ha")]
}

test "a range with one limit keeps to it, and is open on the other side" {
  size = each(0, 1, 2, 3, 5_000)
  purpose = "x".repeat(size)
  owners = List<Text>.filled(size, "Ann")
  signed = day("{2000 + size}-01-01")
  area = try Area.read("{size} ha")

  all: List<Text> = ["purpose", "owners", "signed", "area"]
  expect faulted(Floors { purpose, owners, signed, area }) == if size < 2 { all } else { [] }
  expect faulted(Ceilings { purpose, owners, signed, area }) == if size > 2 { all } else { [] }
}
