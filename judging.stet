// Decides which rules are broken, and writes a requisition for each.

import ./figures { Style }
import ./findings { Check, Finding }
import ./meaning { is_over, is_short, notes_rounding, notes_total_rounding }
import ./notice { Notice }
import ./particulars { particulars_of }
import ./rules { Range }

internal fn write_notice(checks: [Check], confirmed: Set<Text>, style: Style) -> Notice {
  spec broken = checks.filter(check => not is_acceptable(check.finding, confirmed))

  // Each broken rule gives one requisition, in order, and nothing else gives any.
  claim result.requisitions.size == broken.size
  claim every at, requisition in result.requisitions {
    requisition.path == broken[at].path and requisition.wording == broken[at].wording
  }

  // No area is rounded silently.
  claim every at, requisition in result.requisitions {
    if broken[at].finding is :area(area, range) {
      notes_rounding(requisition.particulars, area, range, style)
    }
  }

  // Nor is a total or a difference.
  claim every at, requisition in result.requisitions {
    if broken[at].finding is :area_total(total, whole, tolerance, _) {
      notes_total_rounding(requisition.particulars, total.true_size(), whole, tolerance, style)
    }
  }

  var notice = Notice()
  for check in checks {
    if is_broken(check.finding, confirmed) {
      notice.add(check.path, check.wording, particulars_of(check.finding, check.path, style))
    }
  }

  notice
}

// An area is judged by its true size, so being past a limit by any amount counts, and its unit
// never does.
internal spec fn is_acceptable(finding: Finding, confirmed: Set<Text>) -> Bool {
  match finding {
    :presence(is_present) => is_present
    :length(size, range) | :count(size, range) =>
      (range.low else size) <= size <= (range.high else size)
    :date(date, range) => (range.low else date) <= date <= (range.high else date)
    :area(area, range) => {
      (range.low else area).true_size() <= area.true_size() <= (range.high else area).true_size()
    }
    :title(number) => confirmed.has(number)
    :area_total(total, whole, tolerance, is_partial) => {
      size = total.true_size()
      not is_over(size, whole, tolerance) and (is_partial or not is_short(size, whole, tolerance))
    }
    :share_total(total, is_partial) => total.is_one() or (is_partial and not total.is_over_one())
    :unreadable(_, _) => false
    :repeats(repeats, _) => repeats.size == 0
  }
}

fn is_broken(finding: Finding, confirmed: Set<Text>) -> Bool {
  claim result == not is_acceptable(finding, confirmed)

  match finding {
    :presence(is_present) => not is_present
    :length(size, range) | :count(size, range) => is_outside(size, range, (a, b) => a < b)
    :date(date, range) => is_outside(date, range, (a, b) => a < b)
    :area(area, range) => is_outside(area, range, (a, b) => a.is_smaller_than(b))
    :title(number) => not confirmed.has(number)
    :area_total(total, whole, tolerance, is_partial) => {
      is_out = total.distance_from(whole).exceeds(tolerance else "0 m²")
      is_out and (total.exceeds(whole) or not is_partial)
    }
    :share_total(total, is_partial) => {
      order = total.compare_with_one()
      order > 0 or (order < 0 and not is_partial)
    }
    :unreadable(_, _) => true
    :repeats(repeats, _) => not repeats.is_empty()
  }
}

fn is_outside<T>(value: T, range: Range<T>, is_less: fn(T, T) -> Bool) -> Bool {
  (range.low is some(low) and is_less(value, low))
    or (range.high is some(high) and is_less(high, value))
}
