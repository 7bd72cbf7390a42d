import test_tabs { css, open_tab }
import ../worked_book { open_book, problem, trolley_shares }

with test_tabs

const trip = "Bloom Export → Green Roses"

test "a suggestion becomes a slip, and is then no longer suggested" {
  tab = open_book("/")
  expect tab.texts(css(".stats dd"))[2..] == ["1 slip", "22.2 km"]
  tab.click("22.2 km")
  expect tab.texts(css(".suggestion :is(h2, p, .badge)"))
    == [trip, "11 trolleys", "5.6 km direct, or 27.8 km by way of Auction", "Saves 22.2 km"]
  tab.click("Draft slip for {trip}")
  tab.click("Save slip")
  expect tab.is_visible("No trip to save just now")
  expect trolley_shares(tab) == "79 12 4 2"
}

test "the sample's total counts the depot trip of a party on two cards once" {
  tab = open_tab("/")
  expect tab.texts(css(".stats dd"))[3] == "73.9 km"
  tab.click("Handovers")
  expect tab.texts(css(".suggestion .badge"))
    == ["Saves 38.4 km", "Saves 35.5 km", "Saves 30.3 km", "Saves 17.5 km"]
  expect tab.has_text(css("hgroup"), "These would save 73.9 km, as the crow flies.")
}

test "a draft that's dropped changes nothing, and a skipped trip can be brought back" {
  tab = open_book("/handovers")
  tab.click("Draft slip for {trip}")
  tab.press("escape")
  tab.click("Skip {trip}")
  expect tab.is_visible("No trip to save just now")
  tab.click("Bring back 1 skipped")
  expect tab.is_visible("11 trolleys")
}

test "trolleys that are disputed while a draft is open can't go on it" {
  (first, second) = (open_book("/handovers"), open_tab("/slips/3"))
  first.click("Draft slip for {trip}")
  second.click("Correct or dispute")
  second.type("Disputed trolleys", "6")
  second.click("Save slip")
  first.click("Save slip")
  expect problem(first)
    == "Bloom Export had 9 undisputed trolleys at that point, and this slip takes 11."
  first.click("Cancel")
  expect first.is_visible("7 trolleys")
}

test "the map's arrow runs north, from the buyer's pin to the grower's" {
  tab = open_book("/handovers")
  expect tab.texts(css(".pin text")) == ["Auction", "Bloom Export", "Green Roses"]
  (from, to) = (tab.attribute(css(".trip line"), "y1"), tab.attribute(css(".trip line"), "y2"))
  expect from == tab.attribute(css(".pin.tone-buyer circle"), "cy")
  expect to == tab.attribute(css(".pin.tone-grower circle"), "cy")

  // They're 2.78 and 8.34 km north of the middle, which is at 310, and 15 km take 440 pixels.
  expect from?.to_float()?.round() == 228.0 and to?.to_float()?.round() == 65.0
  tab.click("Skip {trip}")
  expect tab.count(css(".trip")) == 0
}
