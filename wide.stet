// Lets one piece of code work on either kind of whole number that's wider than a u64.
//
// Both kinds are needed. A total of areas or of shares has no limit, so it has to be a Nat, which
// allocates at each step. One area always fits a U128, so converting it allocates nothing until
// it's printed, and is proved never to panic.

import big { Nat }
import u128 { U128 }

internal trait Wide: Owned {
  spec number(self) -> Int

  // Returns the quotient and the remainder.
  divide(self, by: U128) -> (Self, U128)
    require by != u128.zero
    claim result.0.number() * by.value() + result.1.value() == @number()
    claim result.1.value() < by.value()

  plus_one(self) -> Self
    claim result.number() == @number() + 1

  digits(self) -> Text
}

pub U128 is Wide {
  spec fn number(self) -> Int { @value() }

  fn divide(self, by: U128) -> (U128, U128) { @divmod(by) else panic("the divisor isn't 0") }

  fn plus_one(self) -> U128 {
    @checked_add(U128 { low: 1 }) else panic("an area's figure is under 10^32")
  }

  fn digits(self) -> Text { "{self}" }
}

pub Nat is Wide {
  spec fn number(self) -> Int { @value() }

  fn divide(self, by: U128) -> (Nat, U128) {
    found = @div_rem(widened(by)) else panic("the divisor isn't 0")
    (found.quotient, narrowed(found.remainder) else panic("a remainder is under its divisor"))
  }

  fn plus_one(self) -> Nat { @add(Nat.from_u64(1)) }
  fn digits(self) -> Text { @decimal() }
}

internal fn widened(number: U128) -> Nat { Nat.from_limbs([number.low, number.high]) }

fn narrowed(number: Nat) -> U128? {
  claim if result is some(narrow) { narrow.value() == number.value() }

  match number.limbs[..] {
    [] => u128.zero
    [low] => U128 { low }
    [low, high] => U128 { high, low }
    else => none
  }
}
