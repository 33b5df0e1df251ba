// What counts as given, for each type that a field can have.

import requisitions { Area, Checked }
import time { Timestamp }
import requisitions/rules { required }
import ./helpers { day, faulted }

data Form<T> { it: T? }

Form<T: Checked> is Checked {
  may read
  it as [required("Give it.")]
}

// The value meets `required`, and leaving it out doesn't.
fn expect_given<T: Checked>(take value: T) {
  expect faulted(Form<T> { it: value }).is_empty()
  expect faulted(Form<T> { it: none }) == ["it"]
}

type Tenure = freehold | leasehold(years: Int) | other(Text)

data Witness { name: Text }

test "a date is given" {
  expect_given(day(each("0001-01-01", "2027-01-07", "9999-12-31")))
}

test "a variant is given, whatever its case holds" (tenure: Tenure) { expect_given(tenure) }
test "a record is given, even if its own fields are blank" { expect_given(Witness { name: "" }) }
test "an area is given" (area: Area) { expect_given(area) }
test "a number is given" (number: Int) { expect_given(number) }
test "a Bool is given" { expect_given(each(false, true)) }
test "a list is given, even if its items are blank" { expect_given<List<Text>>([""]) }

test "text is given, whether it's owned or borrowed" {
  text: Str = each("x", " x ", "\u{200b}0")
  expect_given<Str>(text)
  expect_given<Text>(text)
}

data Transfer { lodged_at: Timestamp?, plan_link: Url?, scan_file: Path? }

Transfer is Checked {
  may read
  lodged_at as [required("State when it was lodged.")]
  plan_link as [required("Link to the plan.")]
  scan_file as [required("Attach the scan.")]
}

test "a timestamp, a web address and a file path can be required" {
  expect faulted(Transfer { lodged_at: none, plan_link: none, scan_file: none })
    == ["lodged_at", "plan_link", "scan_file"]

  transfer = Transfer {
    lodged_at: Timestamp.parse("2027-01-07T09:30:00Z"),
    plan_link: "https://example.org/plans/1",
    scan_file: "scans/1.pdf",
  }

  expect faulted(transfer).is_empty()
}
