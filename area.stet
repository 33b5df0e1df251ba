// Areas in square metres, hectares or acres, which are compared and converted exactly.

pub module

import type_parts { Nothing, Refused }
import u128 { U128 }
import unicode
import ./figures { Figure, Places, Style, figure_of, is_exact, with_every_digit }

const fraction_digits = 12
const trillion = 1_000_000_000_000
const number_bytes = ascii_set("0123456789,.")

// Each unit is a whole number of ten-millionths of a square metre.
pub table Unit  | ten_millionths: u64 | singular: Str | plural: Str {
  square_metres | 10_000_000          | "m²"          | "m²"
  hectares      | 100_000_000_000     | "ha"          | "ha"
  acres         | 40_468_564_224      | "acre"        | "acres"
}

table unit_named(name: Str) -> Unit? {
  "m²" or "m2" or "square metre" or "square metres" => :square_metres
  "ha" or "hectare" or "hectares" => :hectares
  "ac" or "acre" or "acres"       => :acres
  else                            => none
}

// With 15 digits before the point and 12 after it, an area's size fits a U128 in every unit.
type Whole = u64 where it < 1_000_000_000_000_000
type Trillionths = u64 where it < trillion

// An area in the unit that it was written in. So 1 ha isn't `==` to 10,000 m², though neither is
// smaller than the other.
pub type Area { whole: Whole, trillionths: Trillionths, pub readonly unit: Unit }

Area is Equal

// The definitions of the units, in 10^-7 m². Claims use these and not the table that the code uses.
internal spec fn defined_size(unit: Unit) -> Int {
  match unit {
    :square_metres => 10_000_000
    :hectares => 10_000 * 10_000_000
    :acres => 4_046 * 10_000_000 + 8_564_224
  }
}

// The area in 10^-19 m², worked out with no limit on the numbers.
internal spec fn Area.true_size(self) -> Int {
  (@whole * 1_000_000_000_000 + @trillionths) * defined_size(@unit)
}

// The area in its own unit, with every digit but the zeros that end its fraction.
spec fn Area.in_full(self) -> [u8] {
  fraction = zero_padded(@trillionths, 12).trim_end_chars("0")
  number = decimal_with_commas(@whole) + if fraction.size == 0 { [] } else { "." + fraction }
  number + match @unit {
    :square_metres => " m²"
    :hectares => " ha"
    :acres => if number == "1" { " acre" } else { " acres" }
  }
}

// What has to follow a figure that's rounded.
internal spec fn Area.rounding_note(self) -> [u8] { " (rounded; exactly " + @in_full() + ")" }

// The area in 10^-19 m².
internal fn Area.size(self) -> U128 {
  claim result.value() == @true_size()
  claim never panics

  amount = u128.mul_wide(@whole, trillion).checked_add(U128 { low: @trillionths })
    else panic("an amount is under 10^27")
  amount.checked_mul(U128 { low: @unit.ten_millionths }) else panic("a size is under 10^38")
}

// Compares two areas exactly, whatever their units.
pub fn Area.is_smaller_than(self, other: Area) -> Bool uses nothing {
  claim result == (@true_size() < other.true_size())

  @size().less(other.size())
}

fn Area.figure_in(self, style: Style) -> Figure<U128> {
  // With no number of places, only a conversion into acres is ever rounded.
  claim if style.places is none and (style.unit != :acres or @unit == :acres) {
    result is :exact(_, _)
  }

  claim never panics

  figure_of(@size(), style)
}

// Shows the area in `unit`, with every digit, as in "0.40468564224 ha". If the digits never end, it
// gives four places and then the area as it was written: "2.4711 acres (rounded; exactly 1 ha)".
//
// With `places`, the figure has exactly that many, and is filled out with zeros or else rounded in
// the same way, with a half going up. A literal outside 0 to 12 stops the build, and any other
// number outside that range panics.
pub fn Area.text_in(self, unit: Unit, places: Places? = none) -> Text uses nothing {
  spec style = Style { unit, places }

  // An area that can't be shown exactly has its exact value beside it, and no other has a note.
  claim is_exact(@true_size(), style) or result.ends_with(@rounding_note())
  claim is_exact(@true_size(), style) == not result.ends_with(")")

  show_area(self, Style { unit, places })
}

// This isn't a method, since even an internal one would hide a caller's trait member of that name.
internal fn show_area(area: Area, style: Style) -> Text {
  area.figure_in(style).text_in(style, area)
}

fn read_whole(digits: Str) -> Whole? {
  whole = try digits.replace(",", "").parse_digits(10)

  // Any other comma may be a decimal one, and "1,5 ha" mustn't be read as 15 ha.
  if digits.has(',') and digits != whole.with_commas() { return none }
  Whole.of(whole)
}

fn read_fraction(digits: Str) -> Trillionths? {
  if digits.is_empty() { return none }
  kept = digits.first_bytes(fraction_digits)
  if digits[kept.size..].bytes.any(digit => digit != '0') { return none }
  Trillionths.of(try kept.pad_end(fraction_digits, '0').parse_digits(10))
}

pub Area is Shown, FromText {
  misfit = "must be an area such as 2.5 ha, with up to 15 digits before the point and 12 after"

  fn text(self) -> Text {
    claim result == @in_full()

    with_every_digit("{@whole}", Int(@trillionths).zero_pad(fraction_digits), @unit)
  }

  // Reads an area such as "2.5 ha", "1 acre" or "4,046.8564224 m²". Returns none if it isn't one,
  // or if it has more digits than an Area holds, since dropping any would round it.
  fn read(text: Str) -> Area? uses nothing {
    trimmed = unicode.trim(text)
    number_size = trimmed.skip(0, number_bytes)
    unit = try unit_named(unicode.words(trimmed[number_size..]).join(" ").lower_ascii())
    (before_point, after_point) = trimmed[..number_size].cut('.')
    whole = if before_point.is_empty() and after_point is not none {
      0
    } else {
      try read_whole(before_point)
    }

    trillionths = if after_point is some(digits) { try read_fraction(digits) } else { 0 }
    Area { whole, trillionths, unit }
  }
}

// Where an Area is expected, a literal such as "2.5 ha" is read as the program is built.
pub Area is FromLiteral<()> {
  fn plan(pieces: [Str], _known: [Nothing?]) -> Area fails Refused {
    text = pieces.join("")
    Area.read(text) else fail Refused { message: "\"{text}\" isn't an area, such as \"2.5 ha\"." }
  }

  fn fill(plan: Area, .._holes: ()) -> Area { plan }
}
