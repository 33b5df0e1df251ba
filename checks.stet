// Pairs each declared rule with the value that it's about, and judges it.

import unicode
import ./rules { Rule }
import ./values { Value }

// One rule, at one place in a record.
internal data Check { path: Text, rule: read Rule, value: read Value }

// Lists a record's checks in the order of its fields. A field's own rules come in the order that
// they're declared, and before the rules on anything inside it.
internal fn list_checks(record: Value) -> List<Check> { checks_at("", record, []) }

fn checks_at(path: Str, value: Value, rules: [Rule]) -> List<Check> {
  from value, rules

  var checks = List<Check>()
  for rule in rules { checks.push(Check { path, rule, value }) }

  match value {
    :list(items) => for at, item in items { checks.append(checks_at("{path}[{at + 1}]", item, [])) }
    :record(fields) => for field in fields {
      checks.append(checks_at(path_to(path, field.name), field.value, field.rules))
    }
    :absent | :text(_) | :other => {}
  }

  checks
}

fn path_to(parent: Str, name: Str) -> Text {
  if parent.is_empty() { name } else { "{parent}.{name}" }
}

internal fn Check.is_broken(self) -> Bool {
  match @rule.condition {
    :required => not is_given(@value)
  }
}

fn is_given(value: Value) -> Bool {
  match value {
    :absent => false
    :text(text) => not visible_part(text).is_empty()
    :list(items) => not items.is_empty()
    :record(_) | :other => true
  }
}

// Drops the spaces and invisible characters at both ends, so that padding can't meet a rule.
fn visible_part(text: Str) -> Str {
  unicode.trim_where(text, c => c.is_space() or unicode.is_default_ignorable(c))
}
