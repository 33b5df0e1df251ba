// What a record's rules ask of it, for claims to use. None of this is built, and it's written apart
// from the code that it judges, so that one slip can't change both.

import time { Date }
import unicode
import ./checks { visible_part }
import ./rules { Condition, Range }
import ./values { Field, Value }

// Whether a value meets a rule. `siblings` are the fields of the record that it's in.
internal spec fn meets(
  value: Value,
  condition: Condition,
  siblings: [Field],
  title_exists: fn(Str) -> Bool,
) -> Bool {
  match (condition, value) {
    (:required | :includes(_, _), :absent) => false
    (:required, :text(text)) => visible_part(text).size > 0
    (:required, :list(items)) => items.size > 0
    (:includes(name, wanted), :list(items)) => any item in items { plays(item, name, wanted) }
    (:length(range), :text(text)) => is_within(unicode.grapheme_count(visible_part(text)), range)
    (:count(range), :list(items)) => is_within(items.size, range)
    (:date(range), :date(date)) => (range.low else date) <= date <= (range.high else date)
    (:not_before(name), :date(date)) => (date_named(siblings, name) else date) <= date
    (:not_after(name), :date(date)) => date <= (date_named(siblings, name) else date)
    (:area(range), :area(area)) => {
      (range.low else area).true_size() <= area.true_size() <= (range.high else area).true_size()
    }
    (:registered_title, :text(number)) => title_exists(number)

    // Anything else is given, for `required`, or is left out, for the other rules.
    else => true
  }
}

spec fn is_within(size: Int, range: Range<Int>) -> Bool {
  (range.low else size) <= size <= (range.high else size)
}

spec fn plays(party: Value, name: Str, wanted: Str) -> Bool {
  :record(fields) = party else return false
  at = fields.find_where(field => field.name == name) else return false
  fields[at].value is :text(found) | :choice(found, _) and found == wanted
}

spec fn date_named(fields: [Field], name: Str) -> Date? {
  at = try fields.find_where(field => field.name == name)
  :date(date) = fields[at].value else return none
  date
}
