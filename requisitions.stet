// Checks a land registry instrument against the rules declared on its fields, and writes the notice
// of requisitions.

pub module

import ./area
import ./checks { list_checks }
import ./judging { confirm_titles, write_notice }
import ./notice
import ./values

pub trait Checked = values.Checked

pub type Area = area.Area
pub type AreaUnit = area.Unit
pub type Notice = notice.Notice
pub type Requisition = notice.Requisition

// Returns a notice with one requisition for each rule that the instrument breaks. It shows areas in
// `unit`.
//
// `title_exists` is asked once about each title number, exactly as it was lodged. If it fails, so
// does this, since a register that can't be reached says nothing about a title.
pub fn examine<E>(
  instrument: any Checked,
  unit: AreaUnit,
  title_exists: readonly fn(Str) -> Bool fails E,
) -> Notice fails E uses nothing {
  record = Checked.as_value(instrument)
  checks = list_checks(record)
  write_notice(checks, confirm_titles(checks, title_exists), unit)
}
