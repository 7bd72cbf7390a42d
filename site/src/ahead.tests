// Slips that are dated or settled after today, which is 1 March 2027.
import test_tabs { BrowserTab, css, wait }
import ./bos_book { bos, bos_book, groen, kok, restore }
import ./rules/fixtures { counts, depot, slip_of }
import ./worked_book { days_ago }

with test_tabs

const april_1 = days_ago(-31)

// Each card's parties and load.
fn offers(tab: BrowserTab) -> List<Text> {
  tab.click("Handovers")
  tab.texts(css(".suggestion :is(h2, strong)")).chunks(2).map(card => card.join(", "))
}

const why = "on a slip that's dated or settled after today."

fn left_out(tab: BrowserTab) -> List<Text> { tab.texts(css(".left-out")) }

test "trolleys whose dispute is settled next month aren't offered today" {
  tab = restore(bos_book(settled_on: april_1))
  expect offers(tab) == ["Kok → Groen, 6 trolleys"]
  expect tab.has_text(css("hgroup"), "These would save 22.7 km")
  expect left_out(tab) == ["Bos is left out, because it's {why}"]
  tab.click("Draft slip for Kok → Groen")
  tab.click("Save slip")
  expect tab.is_visible("Slip 4 is saved.")
}

test "they're offered once the day has come, without a reload" {
  set_time_limit(120s)
  tab = restore(bos_book(settled_on: april_1))
  tab.click("Handovers")
  wait(24h * 30 + 14h)
  expect offers(tab) == ["Kok → Groen, 6 trolleys"]
  wait(1h + 1m)
  expect offers(tab) == ["Bos → Groen, 10 trolleys", "Kok → Groen, 6 trolleys"]
  expect tab.has_text(css("hgroup"), "These would save 32.7 km")
  expect left_out(tab).is_empty()
}

test "a grower on tomorrow's slip is offered nothing until that's voided" {
  tab = restore(bos_book(later: [slip_of(days_ago(-1), :handover(depot, groen), counts(1, 0, 0))]))
  expect offers(tab).is_empty()
  expect left_out(tab) == ["Groen is left out, because it's {why}"]
  tab.visit("/slips/4")
  tab.click("Void")
  expect offers(tab) == ["Bos → Groen, 2 trolleys", "Kok → Groen, 6 trolleys"]
  expect left_out(tab).is_empty()
}

test "both sides of a slip that's ahead are left out" {
  tab = restore(bos_book(later: [slip_of(days_ago(-1), :handover(kok, bos), counts(1, 0, 0))]))
  expect offers(tab).is_empty()
  expect left_out(tab) == ["Bos and Kok are left out, because each is {why}"]
}
