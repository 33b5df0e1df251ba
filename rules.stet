// The rules that a record can declare on its fields. Each takes the wording that a notice gives
// when it's broken. An optional field that's left out breaks `required` and no other rule.

pub module

pub type Rule { internal readonly condition: Condition, internal readonly wording: Text }

internal type Condition = required

// The field has to be given: not none, blank text or an empty list.
pub fn required(wording: Str) -> Rule uses nothing { Rule { condition: :required, wording } }
