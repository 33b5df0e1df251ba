// Checks a land registry instrument against the rules declared on its fields, and writes the notice
// of requisitions.

pub module

import ./area
import ./checks
import ./judging
import ./notice
import ./values

pub trait Checked = values.Checked

pub type Area = area.Area
pub type AreaUnit = area.Unit
pub type Notice = notice.Notice
pub type Requisition = notice.Requisition

// Returns a notice with one requisition for each rule that the instrument breaks. It shows
// areas in `unit`.
pub fn examine(instrument: any Checked, unit: AreaUnit) -> Notice uses nothing {
  judging.write_notice(checks.list_checks(Checked.as_value(instrument)), unit)
}
