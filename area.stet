// Areas in square metres, hectares or acres, which are compared and converted exactly.

pub module

import type_parts { Nothing, Refused }
import u128 { U128 }
import unicode

const max_places = 12
const trillion = 1_000_000_000_000
const number_bytes = ascii_set("0123456789,.")

// Each unit is a whole number of ten-millionths of a square metre.
pub table Unit  | ten_millionths: u64 | singular: Str | plural: Str {
  square_metres | 10_000_000          | "m²"          | "m²"
  hectares      | 100_000_000_000     | "ha"          | "ha"
  acres         | 40_468_564_224      | "acre"        | "acres"
}

table unit_named(name: Str) -> Unit? {
  "m²" or "m2" or "square metre" or "square metres" => :square_metres
  "ha" or "hectare" or "hectares" => :hectares
  "ac" or "acre" or "acres"       => :acres
  else                            => none
}

// How many decimal places a figure is shown to. Callers can't name this type, since `Places.of(13)`
// is none, and passing that on would quietly ask for no set number.
internal type Places = Int where 0 <= it <= max_places

// For a figure whose digits never end, when no number is set.
internal const default_places = 4

// With 15 digits before the point and 12 after it, an area's size fits a U128 in every unit.
type Whole = u64 where it < 1_000_000_000_000_000
type Trillionths = u64 where it < trillion

// An area in the unit that it was written in. So 1 ha isn't `==` to 10,000 m², though neither is
// smaller than the other.
pub type Area { whole: Whole, trillionths: Trillionths, pub readonly unit: Unit }

Area is Equal

// The definitions of the units, in 10^-7 m². Claims use these and not the table that the code uses.
spec fn defined_size(unit: Unit) -> Int {
  match unit {
    :square_metres => 10_000_000
    :hectares => 10_000 * 10_000_000
    :acres => 4_046 * 10_000_000 + 8_564_224
  }
}

// The area in 10^-19 m², worked out with no limit on the numbers.
internal spec fn Area.true_size(self) -> Int {
  (@whole * 1_000_000_000_000 + @trillionths) * defined_size(@unit)
}

// Whether a size can be shown exactly in `unit`, to that many places. With no number, that's to 23,
// since no decimal that ends has more.
internal spec fn is_exact(size: Int, unit: Unit, places: Places?) -> Bool {
  match places {
    some(count) => size % last_place(unit, count) == 0
    none => size * 100_000_000_000 % defined_size(unit) == 0
  }
}

// The size of 1 in a figure's last place.
internal spec fn last_place(unit: Unit, places: Places) -> Int {
  defined_size(unit) * pow10(12 - places)
}

// Whether `count` steps is off by at most half a step, and only by that much if it's over.
internal spec fn is_nearest(count: Int, step: Int, size: Int) -> Bool {
  -step < 2 * (count * step - size) <= step
}

// The area in its own unit, with every digit but the zeros that end its fraction.
spec fn Area.in_full(self) -> [u8] {
  fraction = zero_padded(@trillionths, 12).trim_end_chars("0")
  number = decimal_with_commas(@whole) + if fraction.size == 0 { [] } else { "." + fraction }
  number + match @unit {
    :square_metres => " m²"
    :hectares => " ha"
    :acres => if number == "1" { " acre" } else { " acres" }
  }
}

// What has to follow a figure that's rounded.
internal spec fn Area.rounding_note(self) -> [u8] { " (rounded; exactly " + @in_full() + ")" }

// The area in 10^-19 m².
internal fn Area.size(self) -> U128 {
  claim result.value() == @true_size()
  claim never panics

  amount = u128.mul_wide(@whole, trillion).checked_add(U128 { low: @trillionths })
    else panic("an amount is under 10^27")
  amount.checked_mul(U128 { low: @unit.ten_millionths }) else panic("a size is under 10^38")
}

// Compares two areas exactly, whatever their units.
pub fn Area.is_smaller_than(self, other: Area) -> Bool uses nothing {
  claim result == (@true_size() < other.true_size())

  @size().less(other.size())
}

// An area as a number of some unit. A figure with set places is a count of its last one.
type Figure = exact(trillionths: U128, next_11_digits: u64) | filled(U128) | rounded(U128)

fn Area.figure_in(self, unit: Unit, places: Places?) -> Figure {
  spec unit_size = defined_size(unit) * 1_000_000_000_000
  spec ten_to_23 = 1_000_000_000_000 * 100_000_000_000
  spec step = last_place(unit, places else 4)

  // An exact figure is the same area, and so is one that's filled out with zeros.
  claim if result is :exact(trillionths, rest) {
    places is none
      and rest < 100_000_000_000
      and (trillionths.value() * 100_000_000_000 + rest) * unit_size == @true_size() * ten_to_23
  }

  claim if result is :filled(count) { places is not none and count.value() * step == @true_size() }

  // A rounded one is the nearest, and a half goes up.
  claim if result is :rounded(count) { is_nearest(count.value(), step, @true_size()) }

  // Nothing is rounded that can be shown exactly.
  claim (result is :rounded(_)) == not is_exact(@true_size(), unit, places)
  claim if places is none and (unit != :acres or @unit == :acres) { result is :exact(_, _) }
  claim never panics

  size = @size()
  if places is none {
    // This is long division, in two steps so that neither overflows.
    (trillionths, remainder) = divide(size, unit.ten_millionths)
    (rest, left_over) = divide(u128.mul_wide(remainder, 100_000_000_000), unit.ten_millionths)
    prove @true_size() * ten_to_23 % unit_size == left_over * 1_000_000_000_000 by {
      prove @true_size() * ten_to_23
        == (trillionths.value() * 100_000_000_000 + rest.value()) * unit_size
          + left_over * 1_000_000_000_000
    }

    if left_over == 0 { return :exact(trillionths, rest.low) }
  }

  last = last_place_size(unit, places else default_places)
  (count, dropped) = size.divmod(last) else panic("the divisor isn't 0")
  prove dropped.value() == @true_size() % step  // So the figure is exact just if this is 0.
  if dropped == u128.zero { return :filled(count) }

  twice = dropped.checked_add(dropped) else panic("it's under 10^24")
  if twice.less(last) { return :rounded(count) }
  :rounded(count.checked_add(U128 { low: 1 }) else panic("it's under 10^32"))
}

// The size of 1 in a figure's last place, in 10^-19 m².
internal fn last_place_size(unit: Unit, places: Places) -> U128 {
  claim result.value() == last_place(unit, places)
  claim never panics

  u128.mul_wide(unit.ten_millionths, u64(Int(10).pow(max_places - places)))
}

fn divide(number: U128, by: u64) -> (U128, u64) {
  require by > 0
  claim result.0.value() * by + result.1 == number.value() and result.1 < by

  (quotient, remainder) = number.divmod(U128 { low: by }) else panic("the divisor isn't 0")
  (quotient, remainder.low)
}

// Shows the area in `unit`, with every digit, as in "0.40468564224 ha". If the digits never end, it
// gives four places and then the area as it was written: "2.4711 acres (rounded; exactly 1 ha)".
//
// With `places`, the figure has exactly that many, and is filled out with zeros or else rounded in
// the same way, with a half going up. A literal outside 0 to 12 stops the build, and any other
// number outside that range panics.
pub fn Area.text_in(self, unit: Unit, places: Places? = none) -> Text uses nothing {
  // An area that can't be shown exactly has its exact value beside it, and no other has a note.
  claim is_exact(@true_size(), unit, places) or result.ends_with(@rounding_note())
  claim is_exact(@true_size(), unit, places) == not result.ends_with(")")

  shown = places else default_places
  match @figure_in(unit, places) {
    :exact(trillionths, rest) => {
      number = with_point("{trillionths}", max_places) + rest.zero_pad(11)
      with_unit(number.without_trailing_zeros().with_commas(), unit)
    }
    :filled(count) => with_places("{count}", shown, unit)
    :rounded(count) => "{with_places("{count}", shown, unit)} (rounded; exactly {self})"
  }
}

// Shows a figure whose last `places` digits come after its point.
internal fn with_places(digits: Str, places: Places, unit: Unit) -> Text {
  with_unit(with_point(digits, places).with_commas(), unit)
}

// Puts a decimal point before the last `places` digits, if there are any.
internal fn with_point(digits: Str, places: Size) -> Text {
  if places == 0 { return digits }
  padded = digits.pad_start(places + 1, '0')
  "{padded[..padded.size - places]}.{padded[padded.size - places..]}"
}

fn read_whole(digits: Str) -> Whole? {
  whole = try digits.replace(",", "").parse_digits(10)

  // Any other comma may be a decimal one, and "1,5 ha" mustn't be read as 15 ha.
  if digits.has(',') and digits != whole.with_commas() { return none }
  Whole.of(whole)
}

fn read_fraction(digits: Str) -> Trillionths? {
  if digits.is_empty() { return none }
  kept = digits.first_bytes(max_places)
  if digits[kept.size..].bytes.any(digit => digit != '0') { return none }
  Trillionths.of(try kept.pad_end(max_places, '0').parse_digits(10))
}

pub Area is Shown, FromText {
  misfit = "must be an area such as 2.5 ha, with up to 15 digits before the point and 12 after"

  fn text(self) -> Text {
    claim result == @in_full()

    whole = Int(@whole).with_commas()
    places = Int(@trillionths).zero_pad(max_places)
    fraction = places.trim_end_chars("0")
    with_unit(if fraction.is_empty() { whole } else { "{whole}.{fraction}" }, @unit)
  }

  // Reads an area such as "2.5 ha", "1 acre" or "4,046.8564224 m²". Returns none if it isn't one,
  // or if it has more digits than an Area holds, since dropping any would round it.
  fn read(text: Str) -> Area? uses nothing {
    trimmed = unicode.trim(text)
    number_size = trimmed.skip(0, number_bytes)
    unit = try unit_named(unicode.words(trimmed[number_size..]).join(" ").lower_ascii())
    (before_point, after_point) = trimmed[..number_size].cut('.')
    whole = if before_point.is_empty() and after_point is not none {
      0
    } else {
      try read_whole(before_point)
    }

    trillionths = if after_point is some(digits) { try read_fraction(digits) } else { 0 }
    Area { whole, trillionths, unit }
  }
}

// Where an Area is expected, a literal such as "2.5 ha" is read as the program is built.
pub Area is FromLiteral<()> {
  fn plan(pieces: [Str], _known: [Nothing?]) -> Area fails Refused {
    text = pieces.join("")
    Area.read(text) else fail Refused { message: "\"{text}\" isn't an area, such as \"2.5 ha\"." }
  }

  fn fill(plan: Area, .._holes: ()) -> Area { plan }
}

internal fn with_unit(number: Str, unit: Unit) -> Text {
  "{number} {if number == "1" { unit.singular } else { unit.plural }}"
}
