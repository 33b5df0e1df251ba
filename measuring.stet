// Measures what one rule is about in one value.

import unicode
import ./coverage { is_finding_for }
import ./findings { Finding }
import ./judging { is_acceptable }
import ./lists { measure_areas, measure_repeats, measure_shares }
import ./meaning { applies, meets }
import ./rules { Condition, Range }
import ./values { Field, Value, value_named }
import ./visibility { visible_part }

// Returns none if the rule doesn't apply, because a value that it's about was left out, or there
// are no parts to add up.
internal fn measure(condition: Condition, value: Value, siblings: [Field]) -> Finding? {
  claim (result is not none) == applies(condition, value, siblings)
  claim if result is some(finding) { is_finding_for(finding, condition, value, siblings) }

  // Whatever titles there are, the finding is acceptable exactly when the value meets the rule.
  claim every registered: Set<Text> {
    meets(value, condition, siblings, number => registered.has(number))
      == (if result is some(finding) { is_acceptable(finding, registered) } else { true })
  }

  match (condition, value) {
    (:required, _) => :presence(is_given(value))
    (:includes(_, _), :absent) => :presence(false)
    (_, :absent) => none
    (:includes(name, wanted), :list(items)) =>
      :presence(items.any(item => has_field(item, name, wanted)))
    (:length(range), :text(text)) => :length(unicode.grapheme_count(visible_part(text)), range)
    (:count(range), :list(items)) => :count(items.size, range)
    (:count(range), :atoms(count)) => :count(count, range)
    (:date(range), :date(date)) => :date(date, range)
    (:not_before(name), :date(date)) => {
      :date(other) = value_named(siblings, name) else return none
      :date(date, Range { low: other, high: none })
    }
    (:not_after(name), :date(date)) => {
      :date(other) = value_named(siblings, name) else return none
      :date(date, Range { low: none, high: other })
    }
    (:area(range), :area(area)) => :area(area, range)
    (:registered_title, :text(number)) => :title(number)
    (:areas_add_up(_, _, _) | :shares_add_up(_), :list(items)) if items.is_empty() => none
    (:areas_add_up(name, field, tolerance), :list(items)) => {
      :area(whole) = value_named(siblings, name) else return none
      measure_areas(items, field, whole, tolerance)
    }
    (:shares_add_up(field), :list(items)) => measure_shares(items, field)
    (:no_repeats(field), :list(items)) => measure_repeats(items, field)
    else => panic("the build refuses a rule that doesn't fit its field's type")
  }
}

fn has_field(item: Value, name: Str, wanted: Str) -> Bool {
  :record(fields) = item else return false
  value_named(fields, name) is :text(found) | :choice(found, _) and found == wanted
}

fn is_given(value: Value) -> Bool {
  match value {
    :absent => false
    :text(text) => not visible_part(text).is_empty()
    :list(items) => not items.is_empty()
    :atoms(count) => count > 0
    :date(_) | :area(_) | :record(_) | :choice(_, _) | :atom => true
  }
}
