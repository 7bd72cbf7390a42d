import test_tabs { BrowserTab, open_blank_tab }
import ../rules/book { read_book }

fn open_in(language: Str) -> BrowserTab {
  tab = open_blank_tab()
  tab.set_language(language)
  tab.visit("/parties")
  tab
}

// Tries to add a party in Lisserbroek, and gives the coordinates that were saved, if any.
fn add_at(tab: BrowserTab, name: Str, latitude: Str, longitude: Str) -> Text? {
  tab.click("New party")
  tab.type("Name", name)
  tab.type("Town", "Lisserbroek")
  tab.type("Latitude", latitude)
  tab.type("Longitude", longitude)
  tab.click("Save party")
  book = read_book(try tab.stored(:unsent, "book")) catch e { panic("{e.reason}") }
  book.party_named(name).map(it => "{it.place.latitude} {it.place.longitude}")
}

test "coordinates take a point or a comma, and any number of decimals, in any language"
    with test_tabs {
  set_time_limit(120s)
  tab = open_in(each("nl-NL", "en-US"))
  expect add_at(tab, "Asters", "52.257", "4.572") == "52.257000 4.572000"
  expect add_at(tab, "Begonias", "52,257", "4,572") == "52.257000 4.572000"
  expect add_at(tab, "Crocuses", "52.25712345678901", "4.5721235") == "52.257123 4.572124"
  expect add_at(tab, "Dahlias", "52.257", "-0.0000005") == "52.257000 -0.000001"
}
