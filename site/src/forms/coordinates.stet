// Reads a latitude or a longitude as it's typed. No coordinate has thousands, so a point or a
// comma is always its decimal mark.
import decimal
import unicode
import ../rules/places { Degrees, Latitude, Longitude }
import ./respelling { respelled }

type SevenPlaces = Decimal(7)

pub fn read_latitude(typed: Str) -> Latitude? { Latitude.of(try read_degrees(typed)) }

pub fn read_longitude(typed: Str) -> Longitude? { Longitude.of(try read_degrees(typed)) }

// Rounds to six decimals, with halves away from zero.
fn read_degrees(typed: Str) -> Degrees? {
  plain = respelled(typed).replace(",", ".")
  written = try decimal.split(unicode.trim(plain))
  (digits, scale) = written.significant()

  // The decimals after the seventh can't change how it rounds, and there may be any number of them.
  cut_scale = max(scale, -7)
  kept = digits.first_bytes(max(0, digits.size - (cut_scale - scale)))
  sign = if written.is_negative { "-" } else { "" }
  Degrees.from_decimal(try SevenPlaces.read("{sign}0{kept}e{cut_scale}"), :half_up)
}
