import json
import test_tabs { BrowserTab, css, open_tab, role, wait }
import ../rules/book { Book }
import ../rules/equipment { Count }
import ../rules/parties { Party }
import ../testing/dates { days_ago }
import ../testing/fixtures { counts, depot, party_at, slip_of }
import ../testing/opening { open_book }
import ../testing/reading { problem, trolley_shares }
import ../testing/steps { restore_backup }
import ../testing/worked_book { worked_book }

with test_tabs

const trip = "Bloom Export → Green Roses"

test "a suggestion becomes a slip, and is then no longer suggested" {
  tab = open_book("/")
  expect tab.texts(css(".stats dd"))[2..] == ["1 slip", "22.2 km"]
  tab.click("22.2 km")
  expect tab.texts(css(".suggestion :is(h2, p, .badge)"))
    == [trip, "11 trolleys", "5.6 km direct, or 27.8 km by way of Auction", "Saves 22.2 km"]
  tab.click("Draft slip for {trip}")
  tab.click("Save slip")
  expect tab.is_visible("No trip to save just now")
  expect trolley_shares(tab) == "79 12 4 2"
}

const introduction = "Buyers with empties, within 15 km of a grower who needs them."
const why_cards_differ = "The cards add up to more than the total, because a party that's on more than one card would have gone to its depot only once."

// The total on Overview, and then what Handovers says above its cards.
fn totals(tab: BrowserTab) -> List<Text> {
  tab.click("Overview")
  overview = tab.texts(css(".stats dd"))[3]
  tab.click("Handovers")
  [overview] + tab.texts(css("hgroup p"))
}

// The depot is at latitude 52.20, and has issued `spare` trolleys to each buyer.
fn book_of(traders: [Party], spare: Count) -> Book {
  var book = Book()
  today = days_ago(0)
  _ = book.add_party(party_at("Auction", :depot, 52.20))
  _ = book.add_slip(slip_of(today, :purchase(depot), counts(100, 0, 0)), today)
  for trader in traders {
    id = book.add_party(trader)
    if trader.role == :buyer {
      _ = book.add_slip(slip_of(today, :handover(depot, id), counts(spare, 0, 0)), today)
    }
  }

  book
}

test "the sample's total counts the depot trip of a party on two cards once" {
  tab = open_tab("/")
  expect totals(tab)
    == ["73.9 km", "{introduction} These would save 73.9 km, as the crow flies. {why_cards_differ}"]
  expect tab.texts(css(".suggestion .badge"))
    == ["Saves 38.4 km", "Saves 35.5 km", "Saves 30.3 km", "Saves 17.5 km"]
}

test "a skipped handover doesn't count in the total" {
  traders = [
    party_at("Posies", :buyer, 52.30),
    party_at("Roses", :grower, 52.35, stock: counts(12, 0, 0)),
    party_at("Tulips", :grower, 52.28, stock: counts(3, 0, 0)),
  ]

  tab = open_book("/", book_of(traders, spare: 15))
  expect totals(tab)
    == ["28.9 km", "{introduction} These would save 28.9 km, as the crow flies. {why_cards_differ}"]
  expect tab.texts(css(".suggestion .badge")) == ["Saves 22.2 km", "Saves 17.8 km"]
  tab.click("Skip Posies → Roses")
  expect totals(tab) == ["17.8 km", "{introduction} These would save 17.8 km, as the crow flies."]
  tab.click("Skip Posies → Tulips")
  expect totals(tab) == ["0.0 km", introduction]
}

test "handovers that each save something may save nothing together" {
  var traders = [
    party_at("Posies", :buyer, 52.20),
    party_at("Bouquets", :buyer, 52.20),
    party_at("Roses", :grower, 52.29, stock: counts(7, 0, 0)),
    party_at("Tulips", :grower, 52.29, stock: counts(3, 0, 0)),
  ]

  for at in 0..2 { traders[at].place.longitude = 4.847 }
  tab = open_book("/", book_of(traders, spare: 5))
  expect totals(tab) == [
    "0.0 km",
    "{introduction} Each would save some by itself, but together they would save no distance. {why_cards_differ}",
  ]
  expect tab.texts(css(".suggestion .badge")) == ["Saves 5.8 km", "Saves 5.8 km", "Saves 5.8 km"]
}

test "a card names both depots, if its parties are nearest to different ones" {
  traders = [
    party_at("Posies", :buyer, 52.30),
    party_at("Roses", :grower, 52.35, stock: counts(12, 0, 0)),
    party_at("North yard", :depot, 52.43),
  ]

  tab = open_book("/handovers", book_of(traders, spare: 5))
  expect tab.texts(css(".suggestion :is(p, .badge)"))
    == ["5 trolleys", "5.6 km direct, or 20.0 km by way of Auction and North yard", "Saves 14.4 km"]
}

test "a draft that's dropped changes nothing, and a skipped trip can be brought back" {
  tab = open_book("/handovers")
  tab.click("Draft slip for {trip}")
  tab.press("escape")
  tab.click("Skip {trip}")
  expect tab.is_visible("No trip to save just now")
  tab.click("Bring back 1 skipped")
  expect tab.is_visible("11 trolleys")
}

test "a trip that was skipped in one book doesn't hide another book's" {
  tab = open_book("/handovers")
  tab.click("Skip {trip}")
  restore_backup(tab, json.encode(worked_book()).replace("Green Roses", "Tulip Fields"))
  expect totals(tab)[0] == "22.2 km"
  expect tab.texts(css(".suggestion h2")) == ["Bloom Export → Tulip Fields"]
  expect not tab.is_visible("Bring back 1 skipped")
}

test "a skip applies just while the book has both of its parties, whichever tab replaces that" {
  set_time_limit(120s)
  (was, now) = each(("Bloom Export", "Posies"), ("Green Roses", "Tulips"), ("Auction", "Yard"))
  (tab, other) = (open_book("/handovers"), open_tab("/"))
  tab.click("Skip {trip}")
  restore_backup(other, json.encode(worked_book()).replace(was, now))
  expect tab.is_visible("Bring back 1 skipped") == (was == "Auction")
  expect tab.count(css(".suggestion")) == if was == "Auction" { 0 } else { 1 }
}

test "trolleys that are disputed while a draft is open can't go on it" {
  (first, second) = (open_book("/handovers"), open_tab("/slips/3"))
  first.click("Draft slip for {trip}")
  second.click("Correct or dispute")
  second.type("Disputed trolleys", "6")
  second.click("Save slip")
  first.click("Save slip")
  expect problem(first)
    == "Bloom Export had 9 undisputed trolleys at that point, and this slip takes 11."
  first.click("Cancel")
  expect first.is_visible("7 trolleys")
}

test "the map's arrow runs north, from the buyer's pin to the grower's" {
  tab = open_book("/handovers")
  expect tab.texts(css(".pin text")) == ["Auction", "Bloom Export", "Green Roses"]
  (from, to) = (tab.attribute(css(".trip line"), "y1"), tab.attribute(css(".trip line"), "y2"))
  expect from == tab.attribute(css(".pin.tone-buyer circle"), "cy")
  expect to == tab.attribute(css(".pin.tone-grower circle"), "cy")

  // They're 2.78 and 8.34 km north of the middle, which is at 310, and 15 km take 440 pixels.
  expect from?.to_float()?.round() == 228.0 and to?.to_float()?.round() == 65.0
  tab.click("Skip {trip}")
  expect tab.count(css(".trip")) == 0
}

test "the keyboard picks out a card's arrow, as the pointer does" {
  tab = open_tab("/handovers")
  expect tab.count(css(".trip.faded")) == 0
  tab.focus("Skip Meerzicht Export → Rozen aan de Rotte")
  expect tab.texts(css(".trip:not(.faded)")) == ["3"]
  tab.focus("Overview")
  expect tab.count(css(".trip.faded")) == 0
}

test "the keyboard finds the name of every pin that has no room for one" {
  set_time_limit(120s)
  growers = List.filled_by(20, i => party_at("Grower {i}", :grower, 52.30))
  tab = open_book("/handovers", book_of(growers, spare: 0))
  var names = Set.of(tab.texts(css(".pin text")))
  expect names.size < 21
  tab.focus(css(".zoomable-frame"))
  for _ in names.size..21 {
    tab.press("tab")
    wait(1s)
    for tip in tab.texts(role(:tooltip)) { _ = names.add(tip.replace(", Polder", "")) }
  }

  expect names.size == 21
}
