// A second opinion on the two rules about totals, which doesn't go by their meanings' cases. It
// says what they must never let through, and what it is for shares to total one. `examine` is
// proved to fault whatever doesn't meet a rule, so these hold of every notice.

import ./area { Area }
import ./meaning {
  make_one, meets, named, shares_in, total_denominator, total_numerator, total_size,
}
import ./shares { Share }
import ./values { Field, Value }

// Areas that are given, and are past the whole by more than any tolerance, never pass, whichever
// others are left out.
internal proof fn too_much_land_never_passes(
  list: Value,
  field: Text?,
  name: Text,
  tolerance: Area?,
  siblings: [Field],
) {
  spec allowed = if tolerance is some(area) { area.true_size() } else { 0 }

  claim if list is :list(items)
      and named(siblings, name) is :area(whole)
      and total_size(items, field) > whole.true_size() + allowed {
    not meets(list, :areas_add_up(name, field, tolerance), siblings, _ => true)
  }
}

// Cut the land into equal pieces, so that each share is a whole number of them. This is how many
// the shares take.
spec fn pieces_taken(shares: [Share], pieces: Int) -> Int {
  shares.sum(share => pieces / share.denominator * share.numerator)
}

// The shares total one exactly when no piece is left over, and none is given twice.
internal proof fn one_is_every_piece(shares: [Share], pieces: Int) {
  require pieces > 0, every share in shares { pieces % share.denominator == 0 }
  claim make_one(shares) == (pieces_taken(shares, pieces) == pieces)

  pieces_are_in_proportion(shares, pieces)
}

// Shares that take more pieces than there are never pass, however the land is cut.
internal proof fn too_many_shares_never_pass(list: Value, field: Text?, pieces: Int) {
  spec given = if list is :list(items) { shares_in(items, field) } else { [] }

  require pieces > 0, every share in given { pieces % share.denominator == 0 }

  claim if pieces_taken(given, pieces) > pieces {
    not meets(list, :shares_add_up(field), [], _ => true)
  }

  pieces_are_in_proportion(given, pieces)
}

proof fn pieces_are_in_proportion(shares: [Share], pieces: Int) {
  require every share in shares { pieces % share.denominator == 0 }
  claim pieces_taken(shares, pieces) * total_denominator(shares) == total_numerator(shares) * pieces

  if shares.size > 0 { pieces_are_in_proportion(shares[..shares.size - 1], pieces) }
}
