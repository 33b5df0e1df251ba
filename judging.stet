// Decides which rules are broken, and writes a requisition for each.

import time { Date }
import ./area { Area }
import ./figures { Style }
import ./meaning { is_over, is_short, notes_rounding, notes_total_rounding }
import ./notice { Notice }
import ./rules { Range }
import ./shares { Fraction }
import ./totals { Total }
import ./visibility { is_blank }

// One rule, at one place in a record.
internal data Check { path: Text, wording: Str, finding: Finding }

// What was found there, and the range that the rule allows. A total is partial if some parts were
// left out. Those could make up a shortfall, but can't undo an excess.
internal type Finding =
  | presence(Bool)
  | length(Int, Range<Int>)
  | count(Int, Range<Int>)
  | date(Date, Range<Date>)
  | area(Area, Range<Area>)
  | title(Str)
  | area_total(Total, whole: Area, tolerance: Area?, is_partial: Bool)
  | share_total(Fraction, is_partial: Bool)
  | unreadable(List<Unreadable>, field: Str?)
  | repeats(List<Repeat>, field: Str?)

// A text that isn't a share. Its position in the list counts from zero.
internal data Unreadable { text: Str, position: Size }

// A text that several of a list's items have, as the first spells it. Their positions count from
// zero too.
internal data Repeat { text: Str, positions: List<Size> }

// The title numbers in `checks`, each once, in order of first appearance.
internal fn titles_in(checks: [Check]) -> List<Text> {
  claim every check in checks {
    if check.finding is :title(number) { result.has(number) }
  }

  var numbers = Set<Text>()
  for at, check in checks {
    invariant every done in checks[..at] {
      if done.finding is :title(number) { numbers.has(number) }
    }

    if check.finding is :title(number) { numbers.add(number) }
  }

  numbers.keys()
}

// Returns the title numbers that the register has, among those in `checks`. Each is asked about
// once, so a notice can't both accept and reject it.
internal fn confirm_titles<E>(
  checks: [Check],
  title_exists: readonly fn(Str) -> Bool fails E,
) -> Set<Text> fails E {
  claim if succeeds {
    every check in checks {
      if check.finding is :title(number) and title_exists(number) returns exists {
        result.has(number) == exists
      }
    }
  }

  var confirmed = Set<Text>()
  for number in titles_in(checks) {
    if title_exists(number) { confirmed.add(number) }
  }

  confirmed
}

internal fn write_notice(checks: [Check], confirmed: Set<Text>, style: Style) -> Notice {
  spec broken = checks.filter(check => not is_acceptable(check.finding, confirmed))

  // Each broken rule gives one requisition, in order, and nothing else gives any.
  claim result.requisitions.size == broken.size
  claim every at, requisition in result.requisitions {
    requisition.path == broken[at].path and requisition.wording == broken[at].wording
  }

  // No area is rounded silently.
  claim every at, requisition in result.requisitions {
    if broken[at].finding is :area(area, range) {
      notes_rounding(requisition.particulars, area, range, style)
    }
  }

  // Nor is a total or a difference.
  claim every at, requisition in result.requisitions {
    if broken[at].finding is :area_total(total, whole, tolerance, _) {
      notes_total_rounding(requisition.particulars, total.true_size(), whole, tolerance, style)
    }
  }

  // Nobody is told that all is well when it isn't, or the other way round.
  claim result.is_empty() == every check in checks { is_acceptable(check.finding, confirmed) }

  var notice = Notice()
  for check in checks {
    if is_broken(check.finding, confirmed) {
      notice.add(check.path, check.wording, particulars(check.finding, check.path, style))
    }
  }

  notice
}

// An area is judged by its true size, so being past a limit by any amount counts, and its unit
// never does.
internal spec fn is_acceptable(finding: Finding, confirmed: Set<Text>) -> Bool {
  match finding {
    :presence(is_present) => is_present
    :length(size, range) | :count(size, range) =>
      (range.low else size) <= size <= (range.high else size)
    :date(date, range) => (range.low else date) <= date <= (range.high else date)
    :area(area, range) => {
      (range.low else area).true_size() <= area.true_size() <= (range.high else area).true_size()
    }
    :title(number) => confirmed.has(number)
    :area_total(total, whole, tolerance, is_partial) => {
      size = total.true_size()
      not is_over(size, whole, tolerance) and (is_partial or not is_short(size, whole, tolerance))
    }
    :share_total(total, is_partial) => total.is_one() or (is_partial and not total.is_over_one())
    :unreadable(_, _) => false
    :repeats(repeats, _) => repeats.size == 0
  }
}

fn is_broken(finding: Finding, confirmed: Set<Text>) -> Bool {
  claim result == not is_acceptable(finding, confirmed)

  match finding {
    :presence(is_present) => not is_present
    :length(size, range) | :count(size, range) => is_outside(size, range, (a, b) => a < b)
    :date(date, range) => is_outside(date, range, (a, b) => a < b)
    :area(area, range) => is_outside(area, range, (a, b) => a.is_smaller_than(b))
    :title(number) => not confirmed.has(number)
    :area_total(total, whole, tolerance, is_partial) => {
      is_out = total.distance_from(whole).exceeds(tolerance else "0 m²")
      is_out and (total.exceeds(whole) or not is_partial)
    }
    :share_total(total, is_partial) => {
      order = total.compare_with_one()
      order > 0 or (order < 0 and not is_partial)
    }
    :unreadable(_, _) => true
    :repeats(repeats, _) => not repeats.is_empty()
  }
}

fn is_outside<T>(value: T, range: Range<T>, is_less: fn(T, T) -> Bool) -> Bool {
  (range.low is some(low) and is_less(value, low))
    or (range.high is some(high) and is_less(high, value))
}

// Says what was lodged at `path` and what the rule allows.
fn particulars(finding: Finding, path: Str, style: Style) -> Text? {
  claim if finding is :area(area, range) { notes_rounding(result, area, range, style) }
  claim if finding is :area_total(total, whole, tolerance, _) {
    notes_total_rounding(result, total.true_size(), whole, tolerance, style)
  }

  match finding {
    :presence(_) => none
    :length(size, range) => describe(size, range, n => n.with_noun("character", "characters"))
    :count(size, range) => describe(size, range, n => "{n}")
    :date(date, range) => describe(date, range, day => "{day}", "Earliest", "Latest")
    :area(area, range) => describe(area, range, size => size.text_as(style))
    :title(number) => "Lodged: {quoted(number)}."
    :area_total(total, whole, tolerance, is_partial) =>
      describe_total(total, whole, tolerance, style) + note_if_partial(is_partial)
    :share_total(total, is_partial) =>
      "Total: {total}. {side(total.compare_with_one() > 0)}: {total.distance_from_one()}."
        + note_if_partial(is_partial)
    :unreadable(shares, field) =>
      shares.map(share => describe_unreadable(share, path, field)).join(" ")
    :repeats(repeats, field) =>
      repeats.map(repeat => describe_repeat(repeat, path, field)).join(" ")
  }
}

fn describe<T>(
  lodged: T,
  range: Range<T>,
  show: fn(T) -> Text,
  low_label: Str = "Minimum",
  high_label: Str = "Maximum",
) -> Text {
  var text = "Lodged: {show(lodged)}."
  if range.low is some(low) { text.add(" {low_label}: {show(low)}.") }
  if range.high is some(high) { text.add(" {high_label}: {show(high)}.") }
  text
}

fn describe_total(total: Total, whole: Area, tolerance: Area?, style: Style) -> Text {
  var text = "Total: {total.text_as(style)}. Whole: {whole.text_as(style)}."
  text.add(" {side(total.exceeds(whole))}: {total.distance_from(whole).text_as(style)}.")
  if tolerance is some(allowed) { text.add(" Tolerance: {allowed.text_as(style)}.") }
  text
}

fn side(is_excess: Bool) -> Str {
  if is_excess { "Over by" } else { "Short by" }
}

fn note_if_partial(is_partial: Bool) -> Str {
  if is_partial { " Parts that are left out aren't counted." } else { "" }
}

fn describe_unreadable(share: Unreadable, path: Str, field: Str?) -> Text {
  "Unreadable: {quoted(share.text)} at {path_to_part(path, share.position, field)}."
}

fn describe_repeat(repeat: Repeat, path: Str, field: Str?) -> Text {
  places = repeat.positions.map(at => path_to_part(path, at, field))
  "Repeated: {quoted(repeat.text)} at {places.join(", ")}."
}

fn path_to_part(list_path: Str, at: Size, field: Str?) -> Text {
  if field is some(name) { "{list_path}[{at + 1}].{name}" } else { "{list_path}[{at + 1}]" }
}

// Lodged text mustn't be able to add lines to a notice, or to hide what's wrong with it.
fn quoted(text: Str) -> Text {
  var escaped = ""
  for c in text.chars {
    if c.is_unsafe_to_print() or (is_blank(c) and c != ' ') {
      escaped.add("\\u\{{Int(c).hex(1)}}")
    } else {
      if c is '"' | '\\' { escaped.push('\\') }
      escaped.push_char(c)
    }
  }

  "\"{escaped}\""
}
