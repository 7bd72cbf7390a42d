// Reads a latitude or a longitude as it's typed. No coordinate has thousands, so unlike other
// numbers it can be read in the same way in every language.
import decimal
import unicode
import ../rules/places { Degrees, Latitude, Longitude }

type SevenPlaces = Decimal(7)

pub fn read_latitude(typed: Str) -> Latitude? { Latitude.of(try read_degrees(typed)) }

pub fn read_longitude(typed: Str) -> Longitude? { Longitude.of(try read_degrees(typed)) }

// Rounds to six decimals, with halves away from zero.
fn read_degrees(typed: Str) -> Degrees? {
  plain = respelled(typed)
  written = try decimal.split(unicode.trim(plain))
  (digits, scale) = written.significant()

  // The decimals after the seventh can't change how it rounds, and there may be any number of them.
  cut_scale = max(scale, -7)
  kept = digits.first_bytes(max(0, digits.size - (cut_scale - scale)))
  sign = if written.is_negative { "-" } else { "" }
  Degrees.from_decimal(try SevenPlaces.read("{sign}0{kept}e{cut_scale}"), :half_up)
}

// A number that's copied from a map may have another script's digits and signs, or invisible marks.
fn respelled(typed: Str) -> Text {
  var plain = ""
  for char in typed.chars {
    match char {
      ',' | '٫' | '，' | '．' => plain.add(".")
      '−' | '－' => plain.add("-")
      '＋' => plain.add("+")
      _ if unicode.digit_value(char) is some(digit) => plain.add("{digit}")
      else => if not unicode.is_default_ignorable(char) { plain.push_char(char) }
    }
  }

  plain
}
