// Checks a land registry instrument against the rules declared on its fields, and writes the notice
// of requisitions.

pub module

import ./area
import ./checks { list_checks }
import ./coverage { broken_checks_cover_faults, only_checked_titles_matter }
import ./figures { Places, Style }
import ./judging { write_notice }
import ./meaning {
  demands_on, faults_in, is_notice_of, named, notes_rounding, notes_total_rounding, total_size,
}
import ./notice
import ./soundness { is_sound, sound_means_no_faults }
import ./titles { confirm_titles, titles_in }
import ./values

pub trait Checked = values.Checked

pub type Area = area.Area
pub type AreaUnit = area.Unit
pub type Notice = notice.Notice
pub type Requisition = notice.Requisition

// Returns a notice with one requisition for each rule that the instrument breaks. It shows areas in
// `unit`, and to exactly that many decimal `places` if they're given, as `Area.text_in` does. A
// number outside 0 to 12 is refused as it is there, even if the notice would have no area.
//
// `title_exists` is asked once about each title number, exactly as it was lodged. If it fails, so
// does this, since a register that can't be reached says nothing about a title. It can't run a
// SQL query or make an HTTP request. For those, fetch the answers to `title_numbers` first.
pub fn examine<E>(
  instrument: any Checked,
  unit: AreaUnit,
  title_exists: readonly fn(Str) -> Bool fails E,
  places: Places? = none,
) -> Notice fails E uses nothing {
  spec style = Style { unit, places }

  // Each rule that's broken gives one requisition, in the order of the fields, with its path and
  // its wording. Nothing else gives any.
  claim if succeeds {
    is_notice_of(result, faults_in(Checked.as_value(instrument), title_exists))
  }

  // No area in a requisition is rounded silently.
  claim if succeeds {
    every at, fault in faults_in(Checked.as_value(instrument), title_exists) {
      if (fault.value, fault.rule.condition) is (:area(area), :area(range)) {
        notes_rounding(result.requisitions[at].particulars, area, range, style)
      }
    }
  }

  // Nor is a total, or its difference from the whole.
  claim if succeeds {
    every at, fault in faults_in(Checked.as_value(instrument), title_exists) {
      if (fault.value, fault.rule.condition)
          is (:list(items), :areas_add_up(name, field, allowed)) {
        particulars = result.requisitions[at].particulars
        named(fault.siblings, name) is :area(whole)
          and notes_total_rounding(particulars, total_size(items, field), whole, allowed, style)
      }
    }
  }

  // A faulty instrument never gets an empty notice, and a sound one never gets a requisition.
  claim if succeeds {
    result.is_empty() == is_sound(Checked.as_value(instrument), title_exists)
  }

  record = Checked.as_value(instrument)
  checks = list_checks(record)
  confirmed = confirm_titles(checks, title_exists)
  proof broken_checks_cover_faults(checks, demands_on(record), confirmed, title_exists)
  proof sound_means_no_faults(record, title_exists)
  write_notice(checks, confirmed, Style { unit, places })
}

// Returns the title numbers that `examine` will ask about, so that a caller can fetch them first
// from a database or a web service. Each comes once, exactly as it was lodged, in the order of the
// fields.
pub fn title_numbers(instrument: any Checked) -> List<Text> uses nothing {
  // Whatever the register holds, knowing about just these numbers finds the same faults.
  claim every register: Set<Text> {
    identical(
      faults_in(
        Checked.as_value(instrument),
        number => result.has(number) and register.has(number),
      ),
      faults_in(Checked.as_value(instrument), number => register.has(number)),
    )
  }

  record = Checked.as_value(instrument)
  checks = list_checks(record)
  numbers = titles_in(checks)
  prove every register: Set<Text> {
    identical(
      faults_in(record, number => numbers.has(number) and register.has(number)),
      faults_in(record, number => register.has(number)),
    )
  } by {
    only_checked_titles_matter(
      checks,
      demands_on(record),
      number => numbers.has(number) and register.has(number),
      number => register.has(number),
    )
  }

  numbers
}
