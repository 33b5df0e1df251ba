// Checks a land registry instrument against the rules declared on its fields, and writes the notice
// of requisitions.

pub module

import ./area
import ./checks { Check }
import ./notice
import ./values

pub trait Checked = values.Checked

pub type Area = area.Area
pub type AreaUnit = area.Unit
pub type Notice = notice.Notice
pub type Requisition = notice.Requisition

// Returns a notice with one requisition for each rule that the instrument breaks.
pub fn examine(instrument: any Checked) -> Notice uses nothing {
  notice_for(checks.list_checks(Checked.as_value(instrument)))
}

fn notice_for(all: [Check]) -> Notice {
  spec broken = all.filter(check => check.is_broken())

  // Each broken rule gives one requisition, in order, and nothing else gives any.
  claim result.requisitions.size == broken.size
  claim every at, requisition in result.requisitions {
    requisition.path == broken[at].path and requisition.wording == broken[at].rule.wording
  }

  var written = Notice()
  for check in all {
    if check.is_broken() { written.add(check.path, check.rule.wording, none) }
  }

  written
}
