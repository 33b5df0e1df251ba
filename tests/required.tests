// What counts as given, for each type that a field can have.

import requisitions { Area, Checked }
import time { Timestamp }
import requisitions/rules { required }
import ./helpers { day, faulted }

data Form<T> { it: T? }

Form<T: Checked> is Checked {
  may read
  it as [required("Give it.")]
}

// The value meets `required`, and leaving it out doesn't.
fn expect_given<T: Checked>(take value: T) {
  expect faulted(Form<T> { it: value }).is_empty()
  expect faulted(Form<T> { it: none }) == ["it"]
}

type Tenure = freehold | leasehold(years: Int) | other(Text)

data Witness { name: Text }

test "a date is given" {
  expect_given(day(each("0001-01-01", "2027-01-07", "9999-12-31")))
}

test "a variant is given, whatever its case holds" (tenure: Tenure) { expect_given(tenure) }
test "a record is given, even if its own fields are blank" { expect_given(Witness { name: "" }) }
test "an area is given" (area: Area) { expect_given(area) }
test "a number is given" (number: Int) { expect_given(number) }
test "a Bool is given" { expect_given(each(false, true)) }
test "a list is given, even if its items are blank" { expect_given<List<Text>>([""]) }

test "text is given, whether it's owned or borrowed" {
  text: Str = each("x", " x ", "\u{200b}0")
  expect_given<Str>(text)
  expect_given<Text>(text)
}

type Money = Decimal(2)
type Link = distinct Url

// The value is also given inside each thing that can hold it.
fn expect_given_anywhere<T: Checked + Copy + Owned>(take value: T) {
  expect_given(value)
  expect_given<List<T>>([value])
  expect_given((value, value))
  expect_given(Box.of(value))
  expect_given(Frozen.of(value))
  expect_given(Form<T> { it: value })
}

test "each type that has nothing inside it to check is given, whatever it holds" (
  numbers: (i8, i16, i32, i128, u8, u16, u32, u64, F32, F64, Money),
  letter: Char,
  times: (Moment, Duration),
) {
  expect_given_anywhere(numbers)
  expect_given_anywhere(letter)
  expect_given_anywhere(times.0)
  expect_given_anywhere(times.1)
  expect_given_anywhere(Timestamp.of(times.0))

  // A name of ".." makes an address or a path invalid, but it's still given.
  name = each("1.pdf", "..")
  link: Url = "/plans/{name}"
  expect_given_anywhere(link)
  expect_given_anywhere(Link(link))
  expect_given_anywhere<Path>("scans/{name}")
}

// This is README.md's way to require what can't be checked, and to have it in a variant's case.
data Details { entries: Map<Text, Text> }
type Instrument = caveat(title: Text) | general(details: Details?)

Details is Checked {
  may read
  skip entries
}

Instrument is Checked {
  may read
  caveat as [required("Quote the title.")]
  general as [required("Give the details.")]
}

test "a Map can be in a case, and be required, inside a record that skips it" {
  expect faulted(Instrument.caveat("")) == ["title"]
  expect faulted(Instrument.general(none)) == ["details"]
  expect faulted(Instrument.general(Details { entries: Map() })).is_empty()
}

data Transfer { lodged_at: Timestamp?, plan_link: Url?, scan_file: Path? }

Transfer is Checked {
  may read
  lodged_at as [required("State when it was lodged.")]
  plan_link as [required("Link to the plan.")]
  scan_file as [required("Attach the scan.")]
}

test "a timestamp, a web address and a file path can be required" {
  expect faulted(Transfer { lodged_at: none, plan_link: none, scan_file: none })
    == ["lodged_at", "plan_link", "scan_file"]

  transfer = Transfer {
    lodged_at: Timestamp.parse("2027-01-07T09:30:00Z"),
    plan_link: "https://example.org/plans/1",
    scan_file: "scans/1.pdf",
  }

  expect faulted(transfer).is_empty()
}
