// Divides a number of any size by a small one, for totals of areas and of shares.

import big { Nat }

// Returns the quotient and the remainder.
internal fn divide(number: Nat, by: u64) -> (Nat, u64) {
  require by > 0
  claim result.0.value() * by + result.1 == number.value() and result.1 < by

  found = number.div_rem(Nat.from_u64(by)) else panic("the divisor isn't 0")
  (found.quotient, found.remainder.to_u64() else panic("a remainder is under its divisor"))
}
