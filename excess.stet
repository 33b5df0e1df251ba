// Says what the two rules on a total must never let through, without going by their meanings'
// cases. `examine` is proved to fault whatever doesn't meet a rule, so these hold of every notice.

import ./area { Area }
import ./meaning { meets, named, shares_in, total_size }
import ./shares { pieces_are_in_proportion, pieces_taken }
import ./values { Field, Value }

// Areas that are given, and are past the whole by more than any tolerance, never pass, whichever
// others are left out.
internal proof fn too_much_land_never_passes(
  list: Value,
  field: Text?,
  name: Text,
  tolerance: Area?,
  siblings: [Field],
) {
  spec allowed = if tolerance is some(area) { area.true_size() } else { 0 }

  claim if list is :list(items)
      and named(siblings, name) is :area(whole)
      and total_size(items, field) > whole.true_size() + allowed {
    not meets(list, :areas_add_up(name, field, tolerance), siblings, _ => true)
  }
}

// Nor do shares that take more pieces of the land than there are, however it's cut.
internal proof fn too_many_shares_never_pass(list: Value, field: Text?, pieces: Int) {
  spec given = if list is :list(items) { shares_in(items, field) } else { [] }

  require pieces > 0, every share in given { pieces % share.denominator == 0 }

  claim if pieces_taken(given, pieces) > pieces {
    not meets(list, :shares_add_up(field), [], _ => true)
  }

  pieces_are_in_proportion(given, pieces)
}
