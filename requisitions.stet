// Checks a land registry instrument against the rules declared on its fields, and writes the notice
// of requisitions.

pub module

import ./area
import ./notice

pub type Area = area.Area
pub type AreaUnit = area.Unit
pub type Notice = notice.Notice
pub type Requisition = notice.Requisition
