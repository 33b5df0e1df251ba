// Reads shares such as "2/3", and adds them up exactly.

import big { Nat }
import u128 { U128 }
import unicode
import ./meaning { exceed_one, make_one, total_denominator, total_numerator }
import ./wide { Wide }

type Term = Int where 1 <= it <= 999_999_999

// A share as it was lodged, so it may not be in lowest terms.
internal data Share { numerator: Term, denominator: Term }

// Reads "1", or a fraction of two terms in plain digits. Spaces may go around either term.
internal fn Share.read(text: Str) -> Share? {
  (before_slash, after_slash) = text.cut('/')
  denominator = after_slash else {
    return if unicode.trim(text) == "1" { Share { numerator: 1, denominator: 1 } } else { none }
  }

  Share { numerator: try read_term(before_slash), denominator: try read_term(denominator) }
}

fn read_term(text: Str) -> Term? { Term.of(try unicode.trim(text).parse_digits(10)) }

// A total of shares, in lowest terms. Each share may add nine digits to them, so they have no
// limit.
internal type Fraction { numerator: Nat, denominator: Nat }

internal spec fn Fraction.is_one(self) -> Bool { @numerator.value() == @denominator.value() }

internal spec fn Fraction.is_over_one(self) -> Bool { @numerator.value() > @denominator.value() }

// Whether the fraction is the same number as `top` over `bottom`.
spec fn Fraction.equals(self, top: Int, bottom: Int) -> Bool {
  @denominator.value() > 0 and @numerator.value() * bottom == top * @denominator.value()
}

internal fn Fraction.total_of(shares: [Share]) -> Fraction {
  claim result.equals(total_numerator(shares), total_denominator(shares))
  claim result.is_one() == make_one(shares)
  claim result.is_over_one() == exceed_one(shares)

  var total = Fraction { numerator: Nat.zero(), denominator: Nat.from_u64(1) }
  for at, share in shares {
    invariant total.equals(total_numerator(shares[..at]), total_denominator(shares[..at]))

    total = total.plus(share)
  }

  total
}

// This is Knuth's method (TAOCP 4.5.1). With both sides in lowest terms, only a factor that their
// denominators share can cancel, so it never needs the greatest common divisor of two long numbers.
fn Fraction.plus(self, share: Share) -> Fraction {
  claim if @denominator.value() > 0 {
    result.equals(
      @numerator.value() * share.denominator + share.numerator * @denominator.value(),
      @denominator.value() * share.denominator,
    )
  }

  reducer = share.numerator.gcd(share.denominator)
  (top, bottom) = (share.numerator / reducer, share.denominator / reducer)

  shared = common_factor(@denominator, bottom)
  unshared = over(@denominator, shared)
  sum = times(@numerator, bottom / shared).add(times(unshared, top))
  canceled = common_factor(sum, shared)
  numerator = over(sum, canceled)

  // Each division is exact, since `canceled` divides `shared`, which divides both denominators.
  prove shared == shared / canceled * canceled
  prove bottom == (bottom / shared * (shared / canceled)) * canceled
  prove bottom == bottom / canceled * canceled
  prove @denominator.value() == unshared.value() * shared

  // So the plain sum's terms are these ones, times the three factors that were taken out.
  spec taken_out = reducer * shared * canceled
  prove @numerator.value() * share.denominator + share.numerator * @denominator.value()
    == numerator.value() * taken_out
  prove @denominator.value() * share.denominator
    == unshared.value() * (bottom / canceled) * taken_out

  Fraction { numerator, denominator: times(unshared, bottom / canceled) }
}

// Returns -1, 0 or 1, as the fraction is under one, exactly one or over one.
internal fn Fraction.compare_with_one(self) -> Int { @numerator.compare(@denominator) }

// How far the fraction is from one, on either side. That can't give its terms a common factor.
internal fn Fraction.distance_from_one(self) -> Fraction {
  difference = @numerator.to_integer().sub(@denominator.to_integer())
  Fraction { numerator: difference.magnitude, denominator: @denominator }
}

Fraction is Shown {
  fn text(self) -> Text {
    if @denominator.to_u64() == 1 { "{@numerator}" } else { "{@numerator}/{@denominator}" }
  }
}

fn common_factor(long: Nat, short: Term) -> Term {
  claim long.value() % result == 0 and short % result == 0

  Int(long.divide(U128 { low: u64(short) }).1.low).gcd(short)
}

fn times(long: Nat, short: Term) -> Nat { long.mul(Nat.from_u64(u64(short))) }

fn over(long: Nat, factor: Term) -> Nat {
  claim if long.value() % factor == 0 { result.value() * factor == long.value() }

  long.divide(U128 { low: u64(factor) }).0
}
