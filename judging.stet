// Decides which rules are broken, and writes a requisition for each.

import time { Date }
import ./area { Area, Unit }
import ./notice { Notice }
import ./rules { Range }

// One rule, at one place in a record.
internal data Check { path: Text, wording: Str, finding: Finding }

// What was found there, and the range that the rule allows.
internal type Finding =
  | presence(Bool)
  | length(Int, Range<Int>)
  | count(Int, Range<Int>)
  | date(Date, Range<Date>)
  | area(Area, Range<Area>)

internal fn write_notice(checks: [Check], unit: Unit) -> Notice {
  spec broken = checks.filter(check => not is_acceptable(check.finding))

  // Each broken rule gives one requisition, in order, and nothing else gives any.
  claim result.requisitions.size == broken.size
  claim every at, requisition in result.requisitions {
    requisition.path == broken[at].path and requisition.wording == broken[at].wording
  }

  // Nobody is told that all is well when it isn't, or the other way round.
  claim result.is_empty() == every check in checks { is_acceptable(check.finding) }

  var notice = Notice()
  for check in checks {
    if is_broken(check.finding) {
      notice.add(check.path, check.wording, particulars(check.finding, unit))
    }
  }

  notice
}

// An area is judged by its true size, so being past a limit by any amount counts, and its unit
// never does.
spec fn is_acceptable(finding: Finding) -> Bool {
  match finding {
    :presence(is_present) => is_present
    :length(size, range) | :count(size, range) =>
      (range.low else size) <= size <= (range.high else size)
    :date(date, range) => (range.low else date) <= date <= (range.high else date)
    :area(area, range) => {
      (range.low else area).true_size() <= area.true_size() <= (range.high else area).true_size()
    }
  }
}

fn is_broken(finding: Finding) -> Bool {
  claim result == not is_acceptable(finding)

  match finding {
    :presence(is_present) => not is_present
    :length(size, range) | :count(size, range) => is_outside(size, range, (a, b) => a < b)
    :date(date, range) => is_outside(date, range, (a, b) => a < b)
    :area(area, range) => is_outside(area, range, (a, b) => a.is_smaller_than(b))
  }
}

fn is_outside<T>(value: T, range: Range<T>, is_less: fn(T, T) -> Bool) -> Bool {
  (range.low is some(low) and is_less(value, low))
    or (range.high is some(high) and is_less(high, value))
}

// Says what was lodged and what the rule allows, with areas in `unit`.
fn particulars(finding: Finding, unit: Unit) -> Text? {
  match finding {
    :presence(_) => none
    :length(size, range) => describe(size, range, n => n.with_noun("character", "characters"))
    :count(size, range) => describe(size, range, n => "{n}")
    :date(date, range) => describe(date, range, day => "{day}", "Earliest", "Latest")
    :area(area, range) => describe(area, range, size => size.text_in(unit))
  }
}

fn describe<T>(
  lodged: T,
  range: Range<T>,
  show: fn(T) -> Text,
  low_label: Str = "Minimum",
  high_label: Str = "Maximum",
) -> Text {
  var text = "Lodged: {show(lodged)}."
  if range.low is some(low) { text.add(" {low_label}: {show(low)}.") }
  if range.high is some(high) { text.add(" {high_label}: {show(high)}.") }
  text
}
