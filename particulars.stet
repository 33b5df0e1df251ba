// Words a requisition's particulars, which follow its rule's own wording.

import ./area { Area, show_area }
import ./figures { Style }
import ./findings { Finding, Repeat, Unreadable }
import ./meaning { notes_rounding, notes_total_rounding }
import ./paths { path_to_part }
import ./rules { Range }
import ./totals { Total }
import ./visibility { is_blank }

// Says what was lodged at `path` and what the rule allows.
internal fn particulars_of(finding: Finding, path: Str, style: Style) -> Text? {
  claim if finding is :area(area, range) { notes_rounding(result, area, range, style) }
  claim if finding is :area_total(total, whole, tolerance, _) {
    notes_total_rounding(result, total.true_size(), whole, tolerance, style)
  }

  match finding {
    :presence(_) => none
    :length(size, range) => describe(size, range, n => n.with_noun("character", "characters"))
    :count(size, range) => describe(size, range, n => "{n}")
    :date(date, range) => describe(date, range, day => "{day}", "Earliest", "Latest")
    :area(area, range) => describe(area, range, size => show_area(size, style))
    :title(number) => "Lodged: {quoted(number)}."
    :area_total(total, whole, tolerance, is_partial) =>
      describe_total(total, whole, tolerance, style) + note_if_partial(is_partial)
    :share_total(total, is_partial) =>
      "Total: {total}. {side(total.compare_with_one() > 0)}: {total.distance_from_one()}."
        + note_if_partial(is_partial)
    :unreadable(shares, field) =>
      shares.map(share => describe_unreadable(share, path, field)).join(" ")
    :repeats(repeats, field) =>
      repeats.map(repeat => describe_repeat(repeat, path, field)).join(" ")
  }
}

fn describe<T>(
  lodged: T,
  range: Range<T>,
  show: fn(T) -> Text,
  low_label: Str = "Minimum",
  high_label: Str = "Maximum",
) -> Text {
  var text = "Lodged: {show(lodged)}."
  if range.low is some(low) { text.add(" {low_label}: {show(low)}.") }
  if range.high is some(high) { text.add(" {high_label}: {show(high)}.") }
  text
}

fn describe_total(total: Total, whole: Area, tolerance: Area?, style: Style) -> Text {
  var text = "Total: {total.text_in(style)}. Whole: {show_area(whole, style)}."
  text.add(" {side(total.exceeds(whole))}: {total.distance_from(whole).text_in(style)}.")
  if tolerance is some(allowed) { text.add(" Tolerance: {show_area(allowed, style)}.") }
  text
}

fn side(is_excess: Bool) -> Str {
  if is_excess { "Over by" } else { "Short by" }
}

fn note_if_partial(is_partial: Bool) -> Str {
  if is_partial { " Parts that are left out aren't counted." } else { "" }
}

fn describe_unreadable(share: Unreadable, path: Str, field: Str?) -> Text {
  "Unreadable: {quoted(share.text)} at {path_to_part(path, share.position, field)}."
}

fn describe_repeat(repeat: Repeat, path: Str, field: Str?) -> Text {
  paths = repeat.positions.map(at => path_to_part(path, at, field))
  "Repeated: {quoted(repeat.text)} at {paths.join(", ")}."
}

// Lodged text mustn't be able to add lines to a notice, or to hide what's wrong with it.
fn quoted(text: Str) -> Text {
  var escaped = ""
  for c in text.chars {
    if c.is_unsafe_to_print() or (is_blank(c) and c != ' ') {
      escaped.add("\\u\{{Int(c).hex(1)}}")
    } else {
      if c is '"' | '\\' { escaped.push('\\') }
      escaped.push_char(c)
    }
  }

  "\"{escaped}\""
}
