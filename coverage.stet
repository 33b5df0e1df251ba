// Proof code that links the list of checks to a record's demands. `examine`'s claims don't mention
// it, so a reader needn't trust it.

import ./findings { Check, Finding }
import ./judging { is_acceptable }
import ./meaning { Demand, has_every_area, meets, named, total_size }
import ./rules { Condition }
import ./values { Field, Value }

// There's one check for each demand, in the same order.
internal spec fn cover(checks: [Check], demands: [Demand]) -> Bool {
  checks.size == demands.size and every at, check in checks { is_check_for(check, demands[at]) }
}

internal spec fn is_check_for(check: Check, demand: Demand) -> Bool {
  check.path == demand.path
    and check.wording == demand.rule.wording
    and is_finding_for(check.finding, demand.rule.condition, demand.value, demand.siblings)
}

// A title or an area is passed on as it was lodged, and a total is exact. Any other finding just
// has to be acceptable exactly when the value meets the rule.
internal spec fn is_finding_for(
  finding: Finding,
  condition: Condition,
  value: Value,
  siblings: [Field],
) -> Bool {
  match (condition, value) {
    (:registered_title, :text(number)) => finding is :title(asked) and asked == number
    (:area(range), :area(area)) => identical(finding, :area(area, range))
    (:areas_add_up(name, field, tolerance), :list(items)) => finding
        is :area_total(total, whole, allowed, is_partial)
      and items.size > 0
      and is_partial == not has_every_area(items, field)
      and total.true_size() == total_size(items, field)
      and identical(named(siblings, name), :area(whole))
      and identical(allowed, tolerance)
    else => finding is not :title(_)
      and is_acceptable(finding, Set()) == meets(value, condition, siblings, _ => false)
  }
}

// If the confirmed titles are the ones that exist, the broken checks are the unmet demands.
internal proof fn broken_checks_cover_faults(
  checks: [Check],
  demands: [Demand],
  confirmed: Set<Text>,
  title_exists: fn(Str) -> Bool,
) {
  require cover(checks, demands)
  require every check in checks {
    if check.finding is :title(number) { confirmed.has(number) == title_exists(number) }
  }

  claim cover(
    checks.filter(check => not is_acceptable(check.finding, confirmed)),
    demands.filter(demand => not demand.is_met(title_exists)),
  )

  if checks.size > 0 {
    last = checks.size - 1
    broken_checks_cover_faults(checks[..last], demands[..last], confirmed, title_exists)
  }
}

// Two lookups that agree on the titles in the checks find the same demands unmet.
internal proof fn only_checked_titles_matter(
  checks: [Check],
  demands: [Demand],
  one: fn(Str) -> Bool,
  another: fn(Str) -> Bool,
) {
  require cover(checks, demands)
  require every check in checks {
    if check.finding is :title(number) { one(number) == another(number) }
  }

  claim identical(
    demands.filter(demand => not demand.is_met(one)),
    demands.filter(demand => not demand.is_met(another)),
  )

  if checks.size > 0 {
    last = checks.size - 1
    only_checked_titles_matter(checks[..last], demands[..last], one, another)
  }
}
