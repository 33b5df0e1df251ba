// Goes through a record, and lists a check for each rule at each place where it applies.

import ./coverage { cover }
import ./findings { Check }
import ./meaning {
  Place, case_of, demands_at, demands_on, field_demands, item_demands, own_demands,
}
import ./measuring { measure }
import ./paths { path_to_field, path_to_item }
import ./rules { Rule }
import ./values { Field, Value }

// Lists a record's checks in the order of its fields. A field's own rules come in the order that
// they're declared, and before the rules on anything inside it.
internal fn list_checks(record: Value) -> List<Check> {
  // Each declared rule that applies is listed once, under its path, and nothing else is.
  claim cover(result, demands_on(record))

  checks_at("", record, Scope {})
}

// The field that a value is in: its rules, the fields of its record, and how many lists down it is.
data Scope { rules: [Rule] = [], siblings: [Field] = [], depth: Size = 0 }

fn checks_at(path: Str, value: Value, scope: Scope) -> List<Check> {
  from value, scope
  spec place = Place { path, rules: scope.rules, siblings: scope.siblings, depth: scope.depth }
  claim cover(result, demands_at(value, place))

  var checks = List<Check>()
  for at, rule in scope.rules {
    invariant cover(checks, own_demands(value, place, scope.rules[..at]))

    if rule.depth != scope.depth { continue }
    finding = measure(rule.condition, value, scope.siblings) else continue
    checks.push(Check { path, wording: rule.wording, finding })
  }

  spec own = own_demands(value, place, scope.rules)
  match value {
    :list(items) => for at, item in items {
      invariant cover(checks, own + item_demands(items, at, place))

      inner = Scope { ..scope, depth: scope.depth + 1 }
      checks.append(checks_at(path_to_item(path, at), item, inner))
    }
    :record(fields) | :choice(_, fields) => for at, field in fields {
      invariant cover(checks, own + field_demands(fields, at, path, case_of(value)))

      inner = Scope { rules: field.rules, siblings: fields }
      checks.append(checks_at(path_to_field(path, value, fields, at), field.value, inner))
    }
    :absent | :text(_) | :date(_) | :area(_) | :atom | :atoms(_) => {}
  }

  checks
}
