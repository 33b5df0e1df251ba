// Writes the paths that a notice names things by, such as "parties[2].address".

import ./meaning { case_of, field_path }
import ./values { Field, Value }

// `at` counts from zero, and a path counts from one.
internal fn path_to_item(path: Str, at: Size) -> Text { "{path}[{at + 1}]" }

internal fn path_to_field(path: Str, parent: Value, fields: [Field], at: Size) -> Text {
  claim result == field_path(path, case_of(parent), fields, at + 1)

  name = fields[at].name
  if not name.is_empty() {
    return if path.is_empty() { name } else { "{path}.{name}" }
  }

  if fields.size > 1 { return path_to_item(path, at) }

  // A case's only value stands for the case, unless that would leave a requisition with no path.
  if parent is :choice(case_name, _) and path.is_empty() and not fields[at].rules.is_empty() {
    return case_name
  }

  path
}

// The path to what a list's rule is about in one item: the field that it names, or else the item.
internal fn path_to_part(list_path: Str, at: Size, field: Str?) -> Text {
  if field is some(name) { "{list_path}[{at + 1}].{name}" } else { path_to_item(list_path, at) }
}
