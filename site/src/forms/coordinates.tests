import test_tabs { BrowserTab }
import ../rules/book { read_book }
import ../testing/opening { open_in }
import ../testing/reading { problem }
import ./party_draft { PartyDraft }

// Tries to add a party in Lisserbroek, and gives the coordinates that were saved, if any.
fn add_at(tab: BrowserTab, name: Str, latitude: Str, longitude: Str) -> Text? {
  tab.click("New party")
  tab.type("Name", name)
  tab.type("Town", "Lisserbroek")
  tab.type("Latitude", latitude)
  tab.type("Longitude", longitude)
  tab.click("Save party")
  book = read_book(try tab.stored(:unsent, "book")) catch e { panic("{e.reason}") }
  book.party_named(name).map(it => "{it.place.latitude} {it.place.longitude}")
}

test "coordinates take a point or a comma, and any number of decimals, in any language"
    with test_tabs {
  set_time_limit(120s)
  tab = open_in(each("nl-NL", "en-US", "de", "fr", "ar-EG"), "/parties")
  expect add_at(tab, "Asters", "52.257", "4.572") == "52.257000 4.572000"
  expect add_at(tab, "Begonias", "52,257", "4,572") == "52.257000 4.572000"
  expect add_at(tab, "Crocuses", "52.25712345678901", "4.5721235") == "52.257123 4.572124"
  expect add_at(tab, "Dahlias", "52.257", "-0.0000005") == "52.257000 -0.000001"
  expect add_at(tab, "Freesias", "0.", "0.0000000") == "0.000000 0.000000"
}

test "a coordinate that's out of range or isn't a number is refused, with a reason" with test_tabs {
  set_time_limit(120s)
  tab = open_in(each("nl-NL", "en-US"), "/parties")
  for wrong in ["52257", "90.5", "52.2.5", "north"] {
    expect add_at(tab, "Asters", wrong, "4.572") is none
    expect problem(tab) == "Give the latitude as a number from -90 to 90."
    tab.click("Cancel")
  }

  expect add_at(tab, "Asters", "52.257", "-180,0000005") is none
  expect problem(tab) == "Give the longitude as a number from -180 to 180."
}

test "a coordinate may be written in any way that another number may" {
  for typed in [" +4.5\u{a0}", "45e-1", "٤٫٥", "４．５", "\u{200e}4,5", "04.50"] {
    expect read_degrees(typed) == 4.5
  }

  expect read_degrees("−.5") == -0.5 and read_degrees("5.") == 5
  expect read_degrees("0.0000004{"9".repeat(2000)}") == 0 and read_degrees("1e-2000") == 0
  for typed in ["", "-", ",", "5 2", "4²", "1,234.5", "52.257, 4.572", "1e2000", "9".repeat(40)] {
    expect read_degrees(typed) is none
  }
}

type Whole = Int where 0 <= it <= 181
type Digit = Int where 0 <= it <= 9
type Decimals = List<Digit> where it.size <= 24
data Typed { is_negative: Bool, whole: Whole, has_comma: Bool, decimals: Decimals }

fn Typed.text(self) -> Text {
  (sign, mark) = (if @is_negative { "-" } else { "" }, if @has_comma { "," } else { "." })
  "{sign}{@whole}{mark}{@decimals.map(it => "{it}").join("")}"
}

// The nearest millionth, from the exact fraction. It's none if that's further than `limit` from 0.
fn Typed.rounded(self, limit: Int) -> Degrees? {
  var above = i128(@whole) * 1_000_000, below = i128(1)
  for digit in @decimals {
    (above, below) = (above * 10 + i128(digit) * 1_000_000, below * 10)
  }

  millionths = Int((2 * above + below) / (2 * below))
  if millionths > limit * 1_000_000 { return none }
  Degrees.units(if @is_negative { -millionths } else { millionths })
}

test "any coordinates in range are taken to the nearest millionth, and no others are" (
  latitude: Typed,
  longitude: Typed,
) {
  draft = PartyDraft { town: "Lisserbroek", latitude: latitude.text(), longitude: longitude.text() }
  if latitude.rounded(90) is some(north) and longitude.rounded(180) is some(east) {
    place = draft.to_party().place
    expect place.latitude == north and place.longitude == east
  } else {
    expect draft.to_party() fails _
  }
}

expect read_latitude("90.0000004") == 90 and read_latitude("-90.0000005") is none
