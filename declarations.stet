// Finds mistakes in how rules are declared. It runs as the caller's program is built, so a rule
// that doesn't fit its field doesn't get as far as a notice. It looks at one rule at a time, and
// won't find two that contradict each other.

import type_parts { Place, Refused }
import ./rules { Condition, Range, Rule }
import ./visibility { visible_part }

// What a field's type can hold, whether or not it's optional.
internal type Kind =
  | text
  | date
  | area
  | list(Kind)
  | record(fields: Map<Text, Kind>)
  // A record that's too deep for a rule to name its fields, so they aren't listed.
  | deep_record
  | choice(cases: List<Text>)
  | atom

internal data Declared { name: Str, kind: Kind, rules: [Rule], place: Place? }

internal fn refuse_mistakes(fields: [Declared]) fails Refused {
  for field in fields {
    for at, rule in field.rules {
      mistake = mistake_in(rule, field, fields) else continue
      fail Refused { message: "Rule {at + 1} on `{field.name}` {mistake}.", at: field.place }
    }
  }
}

fn mistake_in(rule: Rule, on: Declared, siblings: [Declared]) -> Text? {
  if visible_part(rule.wording).is_empty() { return "has no wording" }
  kind = kind_at_depth(on.kind, rule.depth) else return "is only for a list's items"

  match rule.condition {
    :includes(field, value) => mistake_in_includes(kind, field, value)
    :length(_) | :registered_title if kind is not :text => "is only for text"
    :count(_) if kind is not :list(_) => "is only for a list"
    :date(_) | :not_before(_) | :not_after(_) if kind is not :date => "is only for a date"
    :area(_) if kind is not :area => "is only for an area"
    :required | :registered_title => none
    :length(range) | :count(range) => mistake_in_range(range, (a, b) => a < b)
    :date(range) => mistake_in_range(range, (a, b) => a < b)
    :not_before(name) | :not_after(name) => {
      is_other_date =
        name != on.name and siblings.any(other => other.name == name and other.kind is :date)
      if is_other_date { none } else { "names `{name}`, which isn't another date in its record" }
    }
    :area(range) => mistake_in_range(range, (a, b) => a.is_smaller_than(b))
    :areas_add_up(whole, field, _) => {
      mistake_in_parts(kind, field, "an area", part => part is :area)
        else mistake_in_whole(whole, siblings)
    }
    :shares_add_up(field) | :no_repeats(field) =>
      mistake_in_parts(kind, field, "text", part => part is :text)
  }
}

fn kind_at_depth(kind: Kind, depth: Size) -> Kind? {
  if depth == 0 { return kind }
  :list(item) = kind else return none
  kind_at_depth(item, depth - 1)
}

fn mistake_in_includes(kind: Kind, field: Str, value: Str) -> Text? {
  :list(:record(fields)) = kind else return "is only for a list of records"
  field_kind = fields.get(field) else return "names `{field}`, which the list's items don't have"

  match field_kind {
    :text => none
    :choice(cases) if cases.any(name => name == value) => none
    else => "asks for \"{value}\", which `{field}` can never be"
  }
}

// A list's parts are its items' `field`, or the items themselves if the rule names none.
fn mistake_in_parts(kind: Kind, field: Str?, wanted: Str, fits: fn(Kind) -> Bool) -> Text? {
  :list(item) = kind else return "is only for a list"
  name = field else {
    return if fits(item) { none } else { "names no field, so each item has to be {wanted}" }
  }

  :record(fields) = item else return "names `{name}`, but the list's items aren't records"
  part = fields.get(name) else return "names `{name}`, which the list's items don't have"
  if fits(part) { none } else { "names `{name}`, which isn't {wanted}" }
}

fn mistake_in_whole(name: Str, siblings: [Declared]) -> Text? {
  is_area = siblings.any(other => other.name == name and other.kind is :area)
  if is_area {
    none
  } else {
    "names `{name}` as its whole, which isn't an area in its record"
  }
}

fn mistake_in_range<T>(range: Range<T>, is_less: fn(T, T) -> Bool) -> Text? {
  if range.low is none and range.high is none { return "has no limits" }
  if is_less(try range.high, try range.low) { "has its limits the wrong way round" } else { none }
}
