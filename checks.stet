// Goes through a record, and measures what each of its rules is about.

import unicode
import ./coverage { cover, is_finding_for }
import ./findings { Check, Finding, Repeat, Unreadable }
import ./judging { is_acceptable }
import ./meaning {
  Place, applies, case_of, demands_at, demands_on, field_demands, item_demands, meets, own_demands,
  has_every_area, total_size, has_unreadable_share, has_every_share, make_one, exceed_one,
  shares_in, share_in, has_no_repeats, is_repeat, key_in, text_in, part_in,
}
import ./paths { path_to_field, path_to_item }
import ./rules { Condition, Range, Rule }
import ./shares { Fraction, Share }
import ./totals { Total }
import ./values { Field, Value }
import ./visibility { likeness_key, visible_part }

// Lists a record's checks in the order of its fields. A field's own rules come in the order that
// they're declared, and before the rules on anything inside it.
internal fn list_checks(record: Value) -> List<Check> {
  // Each declared rule that applies is listed once, under its path, and nothing else is.
  claim cover(result, demands_on(record))

  checks_at("", record, Scope {})
}

// The field that a value is in: its rules, the fields of its record, and how many lists down it is.
data Scope { rules: [Rule] = [], siblings: [Field] = [], depth: Size = 0 }

fn checks_at(path: Str, value: Value, scope: Scope) -> List<Check> {
  from value, scope
  spec place = Place { path, rules: scope.rules, siblings: scope.siblings, depth: scope.depth }
  claim cover(result, demands_at(value, place))

  var checks = List<Check>()
  for at, rule in scope.rules {
    invariant cover(checks, own_demands(value, place, scope.rules[..at]))

    if rule.depth != scope.depth { continue }
    finding = measure(rule.condition, value, scope.siblings) else continue
    checks.push(Check { path, wording: rule.wording, finding })
  }

  spec own = own_demands(value, place, scope.rules)
  match value {
    :list(items) => for at, item in items {
      invariant cover(checks, own + item_demands(items, at, place))

      inner = Scope { ..scope, depth: scope.depth + 1 }
      checks.append(checks_at(path_to_item(path, at), item, inner))
    }
    :record(fields) | :choice(_, fields) => for at, field in fields {
      invariant cover(checks, own + field_demands(fields, at, path, case_of(value)))

      inner = Scope { rules: field.rules, siblings: fields }
      checks.append(checks_at(path_to_field(path, value, fields, at), field.value, inner))
    }
    :absent | :text(_) | :date(_) | :area(_) | :other | :others(_) => {}
  }

  checks
}

// Returns none if the rule doesn't apply, because a value that it's about was left out.
fn measure(condition: Condition, value: Value, siblings: [Field]) -> Finding? {
  claim (result is not none) == applies(condition, value, siblings)
  claim if result is some(finding) { is_finding_for(finding, condition, value, siblings) }

  // Whatever titles there are, the finding is acceptable exactly when the value meets the rule.
  claim every registered: Set<Text> {
    meets(value, condition, siblings, number => registered.has(number))
      == (if result is some(finding) { is_acceptable(finding, registered) } else { true })
  }

  match (condition, value) {
    (:required, _) => :presence(is_given(value))
    (:includes(_, _), :absent) => :presence(false)
    (_, :absent) => none
    (:includes(name, wanted), :list(items)) =>
      :presence(items.any(item => has_field(item, name, wanted)))
    (:length(range), :text(text)) => :length(unicode.grapheme_count(visible_part(text)), range)
    (:count(range), :list(items)) => :count(items.size, range)
    (:count(range), :others(count)) => :count(count, range)
    (:date(range), :date(date)) => :date(date, range)
    (:not_before(name), :date(date)) => {
      :date(other) = value_named(siblings, name) else return none
      :date(date, Range { low: other, high: none })
    }
    (:not_after(name), :date(date)) => {
      :date(other) = value_named(siblings, name) else return none
      :date(date, Range { low: none, high: other })
    }
    (:area(range), :area(area)) => :area(area, range)
    (:registered_title, :text(number)) => :title(number)
    (:areas_add_up(name, field, tolerance), :list(items)) => {
      if items.is_empty() { return none }
      :area(whole) = value_named(siblings, name) else return none
      (total, is_partial) = add_areas(items, field)
      :area_total(total, whole, tolerance, is_partial)
    }
    (:shares_add_up(field), :list(items)) => measure_shares(items, field)
    (:no_repeats(field), :list(items)) => :repeats(find_repeats(items, field), field)
    else => panic("the build refuses a rule that doesn't fit its field's type")
  }
}

// Returns the total of the areas that are given, and whether any item or its area was left out.
fn add_areas(items: [Value], field: Str?) -> (Total, Bool) {
  claim result.0.true_size() == total_size(items, field)
  claim result.1 == not has_every_area(items, field)

  var total = Total.zero(), is_partial = false
  for at, item in items {
    invariant total.true_size() == total_size(items[..at], field)
    invariant is_partial == any done in items[..at] { part_in(done, field) is not :area(_) }

    if part_of(item, field) is :area(area) { total = total.plus(area) } else { is_partial = true }
  }

  (total, is_partial)
}

// Returns none if the list is empty.
fn measure_shares(items: [Value], field: Str?) -> Finding? {
  claim match result {
    some(:unreadable(_, _)) => has_unreadable_share(items, field)
    some(:share_total(total, is_partial)) => items.size > 0
      and not has_unreadable_share(items, field)
      and is_partial == not has_every_share(items, field)
      and total.is_one() == make_one(shares_in(items, field))
      and total.is_over_one() == exceed_one(shares_in(items, field))
    some(_) => false
    none => items.size == 0
  }

  var shares = List<Share>(), unreadable = List<Unreadable>()
  for position, item in items {
    invariant shares == shares_in(items[..position], field)
    invariant (shares.size == position)
      == every done in items[..position] { share_in(done, field) is not none }
    invariant (unreadable.size > 0) == has_unreadable_share(items[..position], field)

    text = text_of(item, field) else continue
    match Share.read(text) {
      some(share) => shares.push(share)
      none => unreadable.push(Unreadable { text, position })
    }
  }

  if not unreadable.is_empty() { return :unreadable(unreadable, field) }
  if items.is_empty() { return none }
  :share_total(Fraction.total_of(shares), is_partial: shares.size < items.size)
}

// Lists the texts that several items have, in order of first appearance, as each was first lodged.
fn find_repeats(items: [Value], field: Str?) -> List<Repeat> {
  from items
  claim result.is_empty() == has_no_repeats(items, field)

  var positions = Map<Text, List<Size>>()
  for at, item in items {
    invariant every key, found in positions {
      found.size > 0 and every i, position in found {
        position < at
          and key_in(items[position], field) == key
          and (i == 0 or found[i - 1] < position)
      }
    }

    invariant every done in 0..at {
      if key_in(items[done], field) is some(key) {
        positions.get(key) is some(found) and found.has(done)
      }
    }

    if text_of(item, field) is some(text) {
      positions.get_or_insert(likeness_key(text), []).push(at)
    }
  }

  prove every second in 0..items.size {
    every first in 0..second {
      if key_in(items[first], field) is some(key) and key_in(items[second], field) == key {
        positions.get(key) is some(found) and found.size > 1
      }
    }
  }

  var repeats = List<Repeat>()
  for key, found in positions {
    invariant every done, its in positions {
      if repeats.is_empty() and not _rest.has(done) and its.size > 1 { done.size == 0 }
    }

    invariant repeats.is_empty() or not has_no_repeats(items, field)

    if found.size > 1 and not key.is_empty() {
      prove is_repeat(items[found[0]], items[found[1]], field)
      text = text_of(items[found[0]], field) else panic("an item with a key has a text")
      repeats.push(Repeat { text, positions: found })
    }
  }

  prove every second in 0..items.size {
    every first in 0..second {
      if repeats.is_empty() { not is_repeat(items[first], items[second], field) }
    }
  }

  repeats
}

// Returns none if the item or its text was left out.
fn text_of(item: Value, field: Str?) -> Str? {
  from item
  claim result == text_in(item, field)

  match part_of(item, field) {
    :text(text) => text
    :absent => none
    else => panic("the build refuses a rule whose parts aren't text")
  }
}

// What a list's rule is about in one item: the field that it names, or else the item itself.
fn part_of(item: Value, field: Str?) -> read Value {
  from item
  claim identical(result, part_in(item, field))

  if item is :record(fields) and field is some(name) { value_named(fields, name) } else { item }
}

fn has_field(item: Value, name: Str, wanted: Str) -> Bool {
  :record(fields) = item else return false
  value_named(fields, name) is :text(found) | :choice(found, _) and found == wanted
}

fn value_named(fields: [Field], name: Str) -> read Value {
  from fields

  field = fields.first_where(field => field.name == name)
    else panic("the build refuses a rule that names no field")
  field.value
}

fn is_given(value: Value) -> Bool {
  match value {
    :absent => false
    :text(text) => not visible_part(text).is_empty()
    :list(items) => not items.is_empty()
    :others(count) => count > 0
    :date(_) | :area(_) | :record(_) | :choice(_, _) | :other => true
  }
}
