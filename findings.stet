// What the walk through a record hands on, to be judged and described.

import time { Date }
import ./area { Area }
import ./rules { Range }
import ./shares { Fraction }
import ./totals { Total }

// One rule, at one place in a record.
internal data Check { path: Text, wording: Str, finding: Finding }

// What was found there, and the range that the rule allows. A total is partial if some parts were
// left out. Those could make up a shortfall, but can't undo an excess.
internal type Finding =
  | presence(Bool)
  | length(Int, Range<Int>)
  | count(Int, Range<Int>)
  | date(Date, Range<Date>)
  | area(Area, Range<Area>)
  | title(Str)
  | area_total(Total, whole: Area, tolerance: Area?, is_partial: Bool)
  | share_total(Fraction, is_partial: Bool)
  | unreadable(List<Unreadable>, field: Str?)
  | repeats(List<Repeat>, field: Str?)

// A text that isn't a share. Its position in the list counts from zero.
internal data Unreadable { text: Str, position: Size }

// A text that several of a list's items have, as the first spells it. Their positions count from
// zero too.
internal data Repeat { text: Str, positions: List<Size> }
