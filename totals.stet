// Totals of areas, and the differences between them. One may be larger or finer than an Area can
// be, so its digits have no limit.

import big { Nat }
import u128 { U128 }
import ./area { Area }
import ./figures { Style, figure_of, is_exact, with_every_digit }
import ./wide { Wide, widened }

// A square metre, as a size.
const square_metre = U128 { low: 10_000_000_000_000_000_000 }

// The size is in 10^-19 m², as an Area's is.
internal type Total { size: Nat }

internal spec fn Total.true_size(self) -> Int { @size.value() }

// A size in square metres, with every digit but the zeros that end its fraction.
spec fn total_in_full(size: Int) -> [u8] {
  ten_to_19 = 1_000_000_000_000 * 10_000_000
  fraction = zero_padded(size % ten_to_19, 19).trim_end_chars("0")
  decimal_with_commas(size / ten_to_19)
    + (if fraction.size == 0 { [] } else { "." + fraction })
    + " m²"
}

// What has to follow a total or a difference that's rounded.
internal spec fn total_rounding_note(size: Int) -> [u8] {
  " (rounded; exactly " + total_in_full(size) + ")"
}

internal fn Total.of(area: Area) -> Total {
  claim result.true_size() == area.true_size()

  Total { size: widened(area.size()) }
}

internal fn Total.zero() -> Total { Total { size: Nat.zero() } }

internal fn Total.plus(self, area: Area) -> Total {
  claim result.true_size() == @true_size() + area.true_size()

  Total { size: @size.add(Total.of(area).size) }
}

internal fn Total.exceeds(self, area: Area) -> Bool {
  claim result == (@true_size() > area.true_size())

  @size.compare(Total.of(area).size) > 0
}

// How far the total is from `whole`, on either side.
internal fn Total.distance_from(self, whole: Area) -> Total {
  claim result.true_size() == (@true_size() - whole.true_size()).abs()

  Total { size: @size.to_integer().sub(Total.of(whole).size.to_integer()).magnitude }
}

// Shows the total as an Area is shown.
internal fn Total.text_in(self, style: Style) -> Text {
  // A total that can't be shown exactly has its exact value beside it, and no other has a note.
  claim is_exact(@true_size(), style) or result.ends_with(total_rounding_note(@true_size()))
  claim is_exact(@true_size(), style) == not result.ends_with(")")

  figure_of(@size, style).text_in(style, self)
}

// A total wasn't written in any one unit, so its exact value is given in square metres.
Total is Shown {
  fn text(self) -> Text {
    claim result == total_in_full(@true_size())

    (metres, rest) = @size.divide(square_metre)
    fraction = "{rest.low}".pad_start(19, '0')
    prove metres.value() == @true_size() / square_metre.low
    prove rest.low == @true_size() % square_metre.low
    prove fraction == zero_padded(rest.low, 19)

    with_every_digit(metres.decimal(), fraction, :square_metres)
  }
}
