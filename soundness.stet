// Says when a record is fit to register, without paths, order or a list of demands. It's a second
// opinion on meaning.stet's walk, which has the same shape as the code and could share its slips.

import ./meaning {
  Demand, Place, demands_at, faults_in, field_demands, item_demands, own_demands, meets, numbered,
  field_path,
}
import ./rules { Condition, Rule }
import ./values { Field, Value }

// Every field, however deep in the value, keeps every rule that's declared on it.
internal spec fn is_sound(value: Value, title_exists: fn(Str) -> Bool) -> Bool {
  match value {
    :list(items) => every item in items { is_sound(item, title_exists) }
    :record(fields) | :choice(_, fields) => every field in fields {
      is_sound(field.value, title_exists) and every rule in field.rules {
        keeps(field.value, rule.condition, rule.depth, fields, title_exists)
      }
    }
    :absent | :text(_) | :date(_) | :area(_) | :atom | :atoms(_) => true
  }
}

// Everything that's `levels` lists down in the value meets the condition.
spec fn keeps(
  value: Value,
  condition: Condition,
  levels: Int,
  siblings: [Field],
  title_exists: fn(Str) -> Bool,
) -> Bool {
  if levels < 0 { return true }
  if levels == 0 { return meets(value, condition, siblings, title_exists) }
  :list(items) = value else return true
  every item in items { keeps(item, condition, levels - 1, siblings, title_exists) }
}

spec fn are_met(demands: [Demand], title_exists: fn(Str) -> Bool) -> Bool {
  every demand in demands { demand.is_met(title_exists) }
}

spec fn is_sound_at(value: Value, place: Place, title_exists: fn(Str) -> Bool) -> Bool {
  is_sound(value, title_exists) and every rule in place.rules {
    keeps(value, rule.condition, rule.depth - place.depth, place.siblings, title_exists)
  }
}

internal proof fn sound_means_no_faults(record: Value, title_exists: fn(Str) -> Bool) {
  claim is_sound(record, title_exists) == faults_in(record, title_exists).is_empty()

  value_agrees(record, Place {}, title_exists)
  met_means_none_unmet(demands_at(record, Place {}), title_exists)
}

// The prover can find this step by itself, but only by a long search.
proof fn met_means_none_unmet(demands: [Demand], title_exists: fn(Str) -> Bool) {
  claim are_met(demands, title_exists)
    == demands.filter(demand => not demand.is_met(title_exists)).is_empty()
}

proof fn own_agree(value: Value, place: Place, rules: [Rule], title_exists: fn(Str) -> Bool) {
  claim are_met(own_demands(value, place, rules), title_exists) == every rule in rules {
    if rule.depth == place.depth { meets(value, rule.condition, place.siblings, title_exists) }
  }

  if rules.size > 0 {
    own_agree(value, place, rules[..rules.size - 1], title_exists)
  }
}

proof fn value_agrees(value: Value, place: Place, title_exists: fn(Str) -> Bool) {
  claim are_met(demands_at(value, place), title_exists) == is_sound_at(value, place, title_exists)

  own_agree(value, place, place.rules, title_exists)
  if value is :list(items) { items_agree(items, items.size, place, title_exists) }
  if value is :record(fields) {
    fields_agree(fields, fields.size, place.path, none, title_exists)
  }

  if value is :choice(name, fields) {
    fields_agree(fields, fields.size, place.path, name, title_exists)
  }
}

proof fn items_agree(items: [Value], count: Int, place: Place, title_exists: fn(Str) -> Bool) {
  require 0 <= count <= items.size
  claim are_met(item_demands(items, count, place), title_exists) == every at in 0..count {
    is_sound_at(items[at], Place { ..place, depth: place.depth + 1 }, title_exists)
  }

  if count > 0 {
    items_agree(items, count - 1, place, title_exists)
    value_agrees(
      items[count - 1],
      Place { ..place, path: numbered(place.path, count), depth: place.depth + 1 },
      title_exists,
    )
  }
}

proof fn fields_agree(
  fields: [Field],
  count: Int,
  path: [u8],
  case_name: Str?,
  title_exists: fn(Str) -> Bool,
) {
  require 0 <= count <= fields.size
  claim are_met(field_demands(fields, count, path, case_name), title_exists)
    == every at in 0..count {
      is_sound_at(
        fields[at].value,
        Place { rules: fields[at].rules, siblings: fields },
        title_exists,
      )
    }

  if count > 0 {
    fields_agree(fields, count - 1, path, case_name, title_exists)
    field = fields[count - 1]
    value_agrees(
      field.value,
      Place {
        path: field_path(path, case_name, fields, count),
        rules: field.rules,
        siblings: fields,
      },
      title_exists,
    )
  }
}
