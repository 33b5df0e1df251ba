// Turns a record of any type into a tree of plain values, with the rules declared on each field.

import time { Date, Timestamp }
import type_parts { Array, Optional, Refused, Slice }
import ./area { Area }
import ./declarations { Declared, Kind, refuse_mistakes }
import ./rules { Rule }

internal type Value =
  | absent
  | text(Str)
  | date(Date)
  | area(Area)
  | list(List<Value>)
  | record(List<Field>)
  // A variant's case, by name, and what it holds.
  | choice(Str, List<Field>)
  // Something that's given, and that no rule looks into, such as a number.
  | atom
  // A list of atoms, as a scan is of bytes. No rule can fault one, so only their number is kept.
  | atoms(count: Size)

// The values of a tuple or a case may have no names.
internal data Field { name: Str, rules: [Rule], value: Value }

internal fn value_named(fields: [Field], name: Str) -> read Value {
  from fields

  field = fields.first_where(field => field.name == name)
    else panic("the build refuses a rule that names no field")
  field.value
}

// A record declares its fields' rules in its line for this trait.
pub trait Checked reads {
  note [Rule]

  else "To leave a field unchecked, name it after `skip` in its record's line for Checked."

  // With a default, a record whose line forgot `may read` would pass without being looked at.
  internal as_value(self) -> Value uses nothing

  // A record may hold others of its own type, so this lists fields only `levels` records deep.
  internal kind(levels: Size) -> Kind uses nothing

  // Whether every value of the type is an atom. An optional's isn't, since it may be left out.
  internal is_atom() -> Bool uses nothing { false }
}

// Naming one of these for a type stops the build if its rules are wrongly declared.
const sound_fields<R: record of Checked>: Bool = has_sound_fields<R>()
const sound_cases<V: variant of Checked>: Bool = has_sound_cases<V>()

internal fn has_sound_fields<R: record of Checked>() -> Bool fails Refused {
  var fields = List<Declared>()
  for part<F> in R {
    rules = part.note else []
    fields.push(Declared { name: part.name, kind: F.kind(1), rules, place: part.place })
  }

  refuse_mistakes(fields)
  true
}

internal fn has_sound_cases<V: variant of Checked>() -> Bool fails Refused {
  for case in V {
    rules = case.note else []
    if case.size != 1 and not rules.is_empty() {
      message = "`{case.name}` can only have rules if it holds exactly one value."
      fail Refused { message, at: case.place }
    }

    for _<F> in case {
      refuse_mistakes([Declared { name: case.name, kind: F.kind(1), rules, place: case.place }])
    }
  }

  true
}

every record of Checked is Checked {
  fn as_value(self) -> Value {
    _ = sound_fields<Self>
    var fields = List<Field>()
    for part in Self {
      value = Checked.as_value(self[part])
      fields.push(Field { name: part.name, rules: part.note else [], value })
    }

    :record(fields)
  }

  fn kind(levels: Size) -> Kind {
    if levels == 0 { return :deep_record }
    var fields = Map<Text, Kind>()
    for part<F> in Self {
      // A tuple's values are all named "", so no rule can pick one out.
      if not part.name.is_empty() { fields[part.name] = F.kind(levels - 1) }
    }

    :record(fields)
  }
}

// A case's rules are about the value that it holds.
every variant of Checked is Checked {
  fn as_value(self) -> Value {
    _ = sound_cases<Self>
    match self {
      for case(held) => {
        var fields = List<Field>()
        for part in case {
          value = Checked.as_value(held[part])
          fields.push(Field { name: part.name, rules: case.note else [], value })
        }

        :choice(case.name, fields)
      }
    }
  }

  fn kind(_: Size) -> Kind {
    var names = List<Text>()
    for case in Self { names.push(case.name) }
    :choice(names)
  }
}

// A refined type, a distinct type or a Box is checked as the value inside it.
every wrapper of Checked is Checked {
  fn as_value(self) -> Value {
    for part in Self { return Checked.as_value(self[part]) }
    panic("a wrapper has one part")
  }

  fn kind(levels: Size) -> Kind {
    for _<F> in Self { return F.kind(levels) }
    panic("a wrapper has one part")
  }

  fn is_atom() -> Bool {
    for _<F> in Self { return F.is_atom() }
    panic("a wrapper has one part")
  }
}

Optional<T: Checked> is Checked {
  fn as_value(self) -> Value {
    if self is some(given) { Checked.as_value(given) } else { :absent }
  }

  fn kind(levels: Size) -> Kind { T.kind(levels) }
}

List<T: Checked> is Checked {
  fn as_value(self) -> Value { list_of(self) }
  fn kind(levels: Size) -> Kind { :list(T.kind(levels)) }
}

Slice<T: Checked> is Checked {
  fn as_value(self) -> Value { list_of(self) }
  fn kind(levels: Size) -> Kind { :list(T.kind(levels)) }
}

Array<T: Checked, n> is Checked {
  fn as_value(self) -> Value { list_of(self) }
  fn kind(levels: Size) -> Kind { :list(T.kind(levels)) }
}

fn list_of<T: Checked>(items: [T]) -> Value {
  if T.is_atom() { :atoms(items.size) } else { :list(items.map(item => Checked.as_value(item))) }
}

Text is Checked {
  fn as_value(self) -> Value { :text(self) }
  fn kind(_: Size) -> Kind { :text }
}

Str is Checked {
  fn as_value(self) -> Value { :text(self) }
  fn kind(_: Size) -> Kind { :text }
}

Date is Checked {
  fn as_value(self) -> Value { :date(self) }
  fn kind(_: Size) -> Kind { :date }
}

Area is Checked {
  fn as_value(self) -> Value { :area(self) }
  fn kind(_: Size) -> Kind { :area }
}

// The types whose values are atoms, since they have nothing inside them to check.
trait Atom {}

every Atom is Checked {
  fn as_value(self) -> Value { :atom }
  fn kind(_: Size) -> Kind { :atom }
  fn is_atom() -> Bool { true }
}

every Decimal is Atom {}

Bool is Atom
Char is Atom
Int is Atom
i8 is Atom
i16 is Atom
i32 is Atom
i128 is Atom
u8 is Atom
u16 is Atom
u32 is Atom
u64 is Atom
F32 is Atom
F64 is Atom
Duration is Atom
Moment is Atom
Timestamp is Atom
Url is Atom
Path is Atom
