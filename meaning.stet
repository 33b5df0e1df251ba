// What a record's rules ask of it, for claims to use. None of this is built, and it's written apart
// from the code that it judges, so that one slip can't change both.

import time { Date }
import unicode
import ./area { Area }
import ./figures { Style, is_exact }
import ./notice { Notice }
import ./rules { Condition, Range, Rule }
import ./shares { Share }
import ./totals { total_rounding_note }
import ./values { Field, Value }
import ./visibility { likeness_key, visible_part }

// Whether a value meets a rule. `siblings` are the fields of the record that it's in.
internal spec fn meets(
  value: Value,
  condition: Condition,
  siblings: [Field],
  title_exists: fn(Str) -> Bool,
) -> Bool {
  match (condition, value) {
    (:required | :includes(_, _), :absent) => false
    (:required, :text(text)) => visible_part(text).size > 0
    (:required, :list(items)) => items.size > 0
    (:required, :atoms(count)) => count > 0
    (:includes(name, wanted), :list(items)) => any item in items { plays(item, name, wanted) }
    (:length(range), :text(text)) => is_within(unicode.grapheme_count(visible_part(text)), range)
    (:count(range), :list(items)) => is_within(items.size, range)
    (:count(range), :atoms(count)) => is_within(count, range)
    (:date(range), :date(date)) => (range.low else date) <= date <= (range.high else date)
    (:not_before(name), :date(date)) => (date_named(siblings, name) else date) <= date
    (:not_after(name), :date(date)) => date <= (date_named(siblings, name) else date)
    (:area(range), :area(area)) => {
      (range.low else area).true_size() <= area.true_size() <= (range.high else area).true_size()
    }
    (:registered_title, :text(number)) => title_exists(number)

    // An empty list has no total to judge.
    (:areas_add_up(_, _, _) | :shares_add_up(_), :list(items)) if items.size == 0 => true
    (:areas_add_up(name, field, tolerance), :list(items)) => {
      :area(whole) = named(siblings, name) else return true
      total = total_size(items, field)
      not is_over(total, whole, tolerance)
        and not (has_every_area(items, field) and is_short(total, whole, tolerance))
    }
    (:shares_add_up(field), :list(items)) => not has_unreadable_share(items, field)
      and not exceed_one(shares_in(items, field))
      and (not has_every_share(items, field) or make_one(shares_in(items, field)))
    (:no_repeats(field), :list(items)) => has_no_repeats(items, field)

    // Anything else is given, for `required`, or is left out, for the other rules.
    else => true
  }
}

spec fn is_within(size: Int, range: Range<Int>) -> Bool {
  (range.low else size) <= size <= (range.high else size)
}

internal spec fn named(fields: [Field], name: Str) -> Value {
  at = fields.find_where(field => field.name == name) else return :absent
  fields[at].value
}

spec fn plays(party: Value, name: Str, wanted: Str) -> Bool {
  :record(fields) = party else return false
  named(fields, name) is :text(found) | :choice(found, _) and found == wanted
}

spec fn date_named(fields: [Field], name: Str) -> Date? {
  if named(fields, name) is :date(date) { date } else { none }
}

// What a list's rule is about in one of its items.
internal spec fn part_in(item: Value, field: Str?) -> Value {
  match (item, field) {
    (:record(fields), some(name)) => named(fields, name)
    else => item
  }
}

internal spec fn has_every_area(items: [Value], field: Str?) -> Bool {
  every item in items { part_in(item, field) is :area(_) }
}

// The total of the areas that are given.
internal spec fn total_size(items: [Value], field: Str?) -> Int {
  items.sum(item => if part_in(item, field) is :area(area) { area.true_size() } else { 0 })
}

// Whether a total is past the whole by more than any tolerance.
internal spec fn is_over(total: Int, whole: Area, tolerance: Area?) -> Bool {
  total > whole.true_size() + allowance(tolerance)
}

internal spec fn is_short(total: Int, whole: Area, tolerance: Area?) -> Bool {
  total < whole.true_size() - allowance(tolerance)
}

spec fn allowance(tolerance: Area?) -> Int {
  if tolerance is some(area) { area.true_size() } else { 0 }
}

internal spec fn text_in(item: Value, field: Str?) -> Str? {
  if part_in(item, field) is :text(text) { text } else { none }
}

internal spec fn share_in(item: Value, field: Str?) -> Share? {
  Share.read(try text_in(item, field))
}

internal spec fn shares_in(items: [Value], field: Str?) -> [Share] {
  items.filter_map(item => share_in(item, field))
}

internal spec fn has_unreadable_share(items: [Value], field: Str?) -> Bool {
  any item in items {
    text_in(item, field) is not none and share_in(item, field) is none
  }
}

// No share is left out or unreadable.
internal spec fn has_every_share(items: [Value], field: Str?) -> Bool {
  every item in items { share_in(item, field) is not none }
}

// Whether the shares total exactly one, when they're added over the product of their denominators.
internal spec fn make_one(shares: [Share]) -> Bool {
  total_numerator(shares) == total_denominator(shares)
}

internal spec fn exceed_one(shares: [Share]) -> Bool {
  total_numerator(shares) > total_denominator(shares)
}

internal spec fn total_numerator(shares: [Share]) -> Int {
  last = shares.last() else return 0
  others = shares[..shares.size - 1]
  total_numerator(others) * last.denominator + last.numerator * total_denominator(others)
}

internal spec fn total_denominator(shares: [Share]) -> Int {
  claim result > 0

  last = shares.last() else return 1
  total_denominator(shares[..shares.size - 1]) * last.denominator
}

internal spec fn has_no_repeats(items: [Value], field: Str?) -> Bool {
  opaque  // Proofs about every kind of rule stall if they look into how texts are compared.

  every second in 0..items.size {
    every first in 0..second { not is_repeat(items[first], items[second], field) }
  }
}

internal spec fn is_repeat(first: Value, second: Value, field: Str?) -> Bool {
  key = key_in(first, field) else return false
  key_in(second, field) == key and key.size > 0
}

// The key that an item's text is compared by, or none if the text was left out.
//
// The last line just means `likeness_key(text)`. That's ordinary code, which builds a text and so
// could run out of room, and the prover knows nothing about a call that may not return. `returns _`
// asks whether it does, so that this has a value either way. The none can't hide a repeat, since
// `examine` makes the same call, and then wouldn't return a notice at all.
internal spec fn key_in(item: Value, field: Str?) -> Text? {
  text = try text_in(item, field)
  if likeness_key(text) returns _ { likeness_key(text) } else { none }
}

// A rule doesn't apply if a value that it's about was left out, unless it asks for that value. A
// rule on a total applies to any list with items, whichever of them are left out.
internal spec fn applies(condition: Condition, value: Value, siblings: [Field]) -> Bool {
  // So leaving such a rule out can't hide a fault.
  claim result or meets(value, condition, siblings, _ => false)

  match condition {
    :required | :includes(_, _) => true
    :not_before(name) | :not_after(name) =>
      value is not :absent and date_named(siblings, name) is not none
    :areas_add_up(whole, _, _) =>
      named(siblings, whole) is :area(_) and value is :list(items) and items.size > 0
    :shares_add_up(_) => value is :list(items) and items.size > 0
    else => value is not :absent
  }
}

// One declared rule, at one place where it applies.
internal spec data Demand { path: [u8], rule: Rule, value: Value, siblings: [Field] }

// Every demand on a record, in the order of its fields.
internal spec fn demands_on(record: Value) -> [Demand] { demands_at(record, Place {}) }

// The demands that a record doesn't meet.
internal spec fn faults_in(record: Value, title_exists: fn(Str) -> Bool) -> [Demand] {
  demands_on(record).filter(demand => not demand.is_met(title_exists))
}

internal spec fn Demand.is_met(self, title_exists: fn(Str) -> Bool) -> Bool {
  opaque  // Proofs about a list of demands stall if they look into every kind of rule.

  meets(@value, @rule.condition, @siblings, title_exists)
}

// The notice has one requisition for each fault, in order, with its path and its rule's wording.
internal spec fn is_notice_of(notice: Notice, faults: [Demand]) -> Bool {
  notice.requisitions.size == faults.size and every at, requisition in notice.requisitions {
    requisition.path == faults[at].path and requisition.wording == faults[at].rule.wording
  }
}

// The particulars have the exact value of the lodged area, and of each limit, that `style` can't
// show exactly.
internal spec fn notes_rounding(
  particulars: Text?,
  lodged: Area,
  range: Range<Area>,
  style: Style,
) -> Bool {
  text = particulars else return false
  is_noted(text, lodged, style)
    and is_noted(text, range.low else lodged, style)
    and is_noted(text, range.high else lodged, style)
}

// The particulars have the exact value of the total, the whole, the difference between them and any
// tolerance, wherever `style` can't show one exactly.
internal spec fn notes_total_rounding(
  particulars: Text?,
  total: Int,
  whole: Area,
  tolerance: Area?,
  style: Style,
) -> Bool {
  text = particulars else return false
  is_total_noted(text, total, style)
    and is_total_noted(text, (total - whole.true_size()).abs(), style)
    and is_noted(text, whole, style)
    and is_noted(text, tolerance else whole, style)
}

spec fn is_total_noted(text: [u8], size: Int, style: Style) -> Bool {
  is_exact(size, style) or text.contains(total_rounding_note(size))
}

spec fn is_noted(text: [u8], area: Area, style: Style) -> Bool {
  is_exact(area.true_size(), style) or text.contains(area.rounding_note())
}

// Where a value is: `depth` lists down, in a field that declares `rules`.
internal spec data Place {
  path: [u8] = [],
  rules: [Rule] = [],
  siblings: [Field] = [],
  depth: Int = 0,
}

// The demands on a value itself, and then on each thing inside it.
internal spec fn demands_at(value: Value, place: Place) -> [Demand] {
  own_demands(value, place, place.rules) + match value {
    :list(items) => item_demands(items, items.size, place)
    :record(fields) => field_demands(fields, fields.size, place.path, none)
    :choice(case_name, fields) => field_demands(fields, fields.size, place.path, case_name)
    :absent | :text(_) | :date(_) | :area(_) | :atom | :atoms(_) => []
  }
}

internal spec fn own_demands(value: Value, place: Place, rules: [Rule]) -> [Demand] {
  rules
    .filter(rule => rule.depth == place.depth and applies(rule.condition, value, place.siblings))
    .map(rule => Demand { path: place.path, rule, value, siblings: place.siblings })
}

// The demands on the first `count` items of the list at `place`.
internal spec fn item_demands(items: [Value], count: Int, place: Place) -> [Demand] {
  if count <= 0 or count > items.size { return [] }
  last = Place { ..place, path: numbered(place.path, count), depth: place.depth + 1 }
  item_demands(items, count - 1, place) + demands_at(items[count - 1], last)
}

// The demands on the first `count` fields of the record or the case at `path`.
internal spec fn field_demands(
  fields: [Field],
  count: Int,
  path: [u8],
  case_name: Str?,
) -> [Demand] {
  if count <= 0 or count > fields.size { return [] }
  field = fields[count - 1]
  last = Place {
    path: field_path(path, case_name, fields, count),
    rules: field.rules,
    siblings: fields,
  }

  field_demands(fields, count - 1, path, case_name) + demands_at(field.value, last)
}

internal spec fn numbered(path: [u8], number: Int) -> [u8] {
  path + "[" + signed_decimal(number) + "]"
}

// The path to a field, which `number` counts from one.
internal spec fn field_path(path: [u8], case_name: Str?, fields: [Field], number: Int) -> [u8] {
  field = fields.get(number - 1) else return path
  if field.name != "" {
    return if path == "" { field.name } else { path + "." + field.name }
  }

  if fields.size > 1 { return numbered(path, number) }
  if case_name is some(name) and path == "" and field.rules.size > 0 { name } else { path }
}

internal spec fn case_of(value: Value) -> Str? {
  if value is :choice(name, _) { name } else { none }
}
