import requisitions { Checked, Notice }
import time { Date }

pub fn notice_for(instrument: any Checked) -> Notice {
  requisitions.examine(instrument, :hectares, _ => false)
}

// The paths in the instrument's notice.
pub fn faulted(instrument: any Checked) -> List<Text> {
  notice_for(instrument).requisitions.map(requisition => requisition.path)
}

// Each requisition as "path: wording", which tells one rule from another at the same path.
pub fn faults(instrument: any Checked) -> List<Text> {
  notice_for(instrument).requisitions.map(found => "{found.path}: {found.wording}")
}

pub fn day(text: Str) -> Date { Date.read(text) else panic("{text} isn't a date") }
