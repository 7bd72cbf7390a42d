// Slips that are dated or settled after today, which is 1 March 2027.
import test_tabs { BrowserTab, css }
import ./bos_book { bos_book, restore }
import ./worked_book { days_ago }

with test_tabs

const april_1 = days_ago(-31)

// Each card's parties and load.
fn offers(tab: BrowserTab) -> List<Text> {
  tab.click("Handovers")
  tab.texts(css(".suggestion :is(h2, strong)")).chunks(2).map(card => card.join(", "))
}

test "trolleys whose dispute is settled next month aren't offered today" {
  tab = restore(bos_book(settled_on: april_1))
  expect offers(tab) == ["Kok → Groen, 6 trolleys"]
  expect tab.has_text(css("hgroup"), "These would save 22.7 km")
  tab.click("Draft slip for Kok → Groen")
  tab.click("Save slip")
  expect tab.is_visible("Slip 4 is saved.")
}
