// Turns a record of any type into a tree of plain values, with the rules declared on each field.

import type_parts { Optional }
import ./rules { Rule }

internal type Value =
  | absent
  | text(Str)
  | list(List<Value>)
  | record(List<Field>)
  // Something that's given, and that no rule looks into, such as a number.
  | other

internal data Field { name: Str, rules: [Rule], value: Value }

// A record declares its fields' rules in its line for this trait.
pub trait Checked reads {
  note [Rule]

  else "To leave a field unchecked, name it after `skip` in its record's line for Checked."

  internal as_value(self) -> Value uses nothing
}

every record of Checked is Checked {
  fn as_value(self) -> Value {
    var fields = List<Field>()
    for part in Self {
      value = Checked.as_value(self[part])
      fields.push(Field { name: part.name, rules: part.note else [], value })
    }

    :record(fields)
  }
}

Optional<T: Checked> is Checked {
  fn as_value(self) -> Value {
    if self is some(given) { Checked.as_value(given) } else { :absent }
  }
}

List<T: Checked> is Checked {
  fn as_value(self) -> Value { :list(@map(item => Checked.as_value(item))) }
}

Text is Checked {
  fn as_value(self) -> Value { :text(self) }
}

Int is Checked {
  fn as_value(self) -> Value { :other }
}
