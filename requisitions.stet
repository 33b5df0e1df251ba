// Checks a land registry instrument against the rules declared on its fields, and writes the notice
// of requisitions.

pub module

import ./area

pub type Area = area.Area
pub type AreaUnit = area.Unit
