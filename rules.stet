// The rules that a record can declare on its fields. Each takes the wording that a notice gives
// when it's broken. An optional field that's left out breaks only `required` and `includes`.
// A range's limits are inside it.

pub module

import time { Date }
import ./area { Area }

pub type Rule {
  internal readonly condition: Condition,
  internal readonly wording: Text,

  // How many lists deep it applies: 0 for the field itself, 1 for each of its items, and so on.
  internal readonly depth: Size = 0,
}

internal type Condition =
  | required
  | includes(field: Text, value: Text)
  | length(Range<Int>)
  | count(Range<Int>)
  | date(Range<Date>)
  | not_before(field: Text)
  | not_after(field: Text)
  | area(Range<Area>)
  | registered_title
  | areas_add_up(whole: Text, field: Text?, tolerance: Area?)
  | shares_add_up(field: Text?)
  | no_repeats(field: Text?)

// Both ends are inside the range. None means that there's no limit on that side.
internal data Range<T> { low: T?, high: T? }

// The field has to be given: not none, blank text or an empty list.
pub fn required(wording: Str) -> Rule uses nothing { Rule { condition: :required, wording } }

// A list of records needs one whose `field` is `value`, such as a party whose "role" is "lessor".
// That field is a text, or a variant with a case of that name.
pub fn includes(wording: Str, field: Str, value: Str) -> Rule uses nothing {
  Rule { condition: :includes(field, value), wording }
}

// Limits a text's characters, as a reader would count them. That leaves out invisible ones, and
// spaces at its ends.
pub fn length(wording: Str, at_least: Size? = none, at_most: Size? = none) -> Rule uses nothing {
  Rule { condition: :length(Range { low: at_least, high: at_most }), wording }
}

// Limits how many items a list has.
pub fn count(wording: Str, at_least: Size? = none, at_most: Size? = none) -> Rule uses nothing {
  Rule { condition: :count(Range { low: at_least, high: at_most }), wording }
}

// Limits a date.
pub fn date_range(wording: Str, earliest: Date? = none, latest: Date? = none) -> Rule uses nothing {
  Rule { condition: :date(Range { low: earliest, high: latest }), wording }
}

// A date can't be earlier than another `field` of the same record, if that one is given.
pub fn not_before(wording: Str, field: Str) -> Rule uses nothing {
  Rule { condition: :not_before(field), wording }
}

// A date can't be later than another `field` of the same record, if that one is given.
pub fn not_after(wording: Str, field: Str) -> Rule uses nothing {
  Rule { condition: :not_after(field), wording }
}

// Limits an area, which may be lodged in any unit.
pub fn area_range(wording: Str, at_least: Area? = none, at_most: Area? = none) -> Rule
    uses nothing {
  Rule { condition: :area(Range { low: at_least, high: at_most }), wording }
}

// A text is a title number that the caller's register has.
pub fn registered_title(wording: Str) -> Rule uses nothing {
  Rule { condition: :registered_title, wording }
}

// The areas in `field` of a list's items total the `whole`, which is an area in the same record as
// the list, give or take any `tolerance`. With no field, the items are the areas. No total is
// judged if the list is empty or the whole is left out. If some parts are left out, the rest break
// the rule only by an excess.
pub fn areas_add_up(wording: Str, whole: Str, field: Str? = none, tolerance: Area? = none) -> Rule
    uses nothing {
  Rule { condition: :areas_add_up(whole, field, tolerance), wording }
}

// The shares in `field` of a list's items total exactly one. With no field, the items are the
// shares. Each is a text, "1" or a fraction such as "2/3", and any other text breaks the rule. No
// total is judged if the list is empty. If some shares are left out, the rest break the rule only
// by an excess.
pub fn shares_add_up(wording: Str, field: Str? = none) -> Rule uses nothing {
  Rule { condition: :shares_add_up(field), wording }
}

// No two of a list's items have the same text in `field`. With no field, the items are the texts.
// Blanks at the ends, invisible characters and canonically equivalent spellings don't tell two
// apart, but capitals, accents and inner spaces do. Blank and left-out texts never count.
pub fn no_repeats(wording: Str, field: Str? = none) -> Rule uses nothing {
  Rule { condition: :no_repeats(field), wording }
}

// Applies a rule to each item of a list, and not to the list itself.
pub fn each_item(rule: Rule) -> Rule uses nothing { Rule { ..rule, depth: rule.depth + 1 } }
