// Slips that are dated or settled after today, which is 1 March 2027.
import test_tabs { BrowserTab, css, open_tab, wait }
import ./rules/slips { Slip }
import ./testing/bos_book { bos_book }
import ./testing/dates { days_ago }
import ./testing/fixtures { bos, counts, depot, groen, kok, slip_of }
import ./testing/opening { open_book, open_past_midnight, open_restored }
import ./testing/steps { write_slip }

with test_tabs

const april_1 = days_ago(-31)

// Each card's parties and load.
fn offers(tab: BrowserTab) -> List<Text> {
  tab.click("Handovers")
  tab.texts(css(".suggestion :is(h2, strong)")).chunks(2).map(card => card.join(", "))
}

const why = "on a slip that's dated or settled after today."

fn left_out(tab: BrowserTab) -> List<Text> { tab.texts(css(".left-out")) }

const one_slip = "1 slip is dated or settled after today, and already counts in holdings and ages."

const two_slips =
  "2 slips are dated or settled after today, and already count in holdings and ages."

const on_screen = "{one_slip} See that slip"

fn warnings(tab: BrowserTab) -> List<Text> { tab.texts(css(".ahead")) }

// One trolley is handed over on 2 March.
fn tomorrows(from: Int, to: Int) -> Slip {
  slip_of(days_ago(-1), :handover(from, to), counts(1, 0, 0))
}

test "trolleys whose dispute is settled next month aren't offered today" {
  tab = open_restored(bos_book(settled_on: april_1))
  expect offers(tab) == ["Kok → Groen, 6 trolleys"]
  expect tab.has_text(css("hgroup"), "These would save 22.7 km")
  expect left_out(tab) == ["Bos is left out, because it's {why}"]
  tab.click("Draft slip for Kok → Groen")
  tab.click("Save slip")
  expect tab.is_visible("Slip 4 is saved.")
}

test "they're offered once the day has come, without a reload" {
  set_time_limit(480s)
  tab = open_restored(bos_book(settled_on: april_1))
  tab.click("Handovers")
  wait(24h * 30 + 14h)
  expect offers(tab) == ["Kok → Groen, 6 trolleys"]
  expect warnings(tab) == [on_screen]
  wait(1h + 1m)
  expect warnings(tab).is_empty()
  expect offers(tab) == ["Bos → Groen, 10 trolleys", "Kok → Groen, 6 trolleys"]
  expect tab.has_text(css("hgroup"), "These would save 32.7 km")
  expect left_out(tab).is_empty()
}

test "a grower on tomorrow's slip is offered nothing until that's voided" {
  tab = open_restored(bos_book(later: [tomorrows(depot, groen)]))
  expect offers(tab).is_empty()
  expect left_out(tab) == ["Groen is left out, because it's {why}"]
  expect warnings(tab) == [on_screen]
  tab.click("See that slip")
  tab.click("No. 4")
  tab.click("Void")
  expect warnings(tab).is_empty()
  expect offers(tab) == ["Bos → Groen, 2 trolleys", "Kok → Groen, 6 trolleys"]
  expect left_out(tab).is_empty()
}

test "both sides of a slip that's ahead are left out" {
  tab = open_restored(bos_book(later: [tomorrows(kok, bos)]))
  expect offers(tab).is_empty()
  expect left_out(tab) == ["Bos and Kok are left out, because each is {why}"]
}

test "every screen warns of a slip that's ahead, and leads to it" {
  set_time_limit(120s)
  tab = open_restored(bos_book(settled_on: april_1))
  for address in [
    "/", "/handovers", "/slips/1", "/parties", "/parties/3", "/settings", "/nowhere",
  ] {
    tab.visit(address)
    expect warnings(tab) == [on_screen]
  }

  tab.click("Slips")
  tab.click("See that slip")
  expect tab.texts(css(".row-link")) == ["No. 2"]
  tab.visit("/parties/{bos}")
  expect tab.texts(css(".holding :is(h2, small)"))[..2] == ["10 trolleys", "Owed"]
}

test "the warning counts neither a void slip nor today's, and shows beside any other notice" {
  later = [
    tomorrows(depot, groen),
    Slip { ..tomorrows(depot, kok), is_void: true },
    Slip { ..tomorrows(depot, kok), date: days_ago(0) },
  ]

  var book = bos_book(settled_on: april_1, later: later)
  book.is_sample = true
  tab = open_book("/", book)
  expect warnings(tab) == ["{two_slips} See those slips"] and tab.is_visible("Start my own book")
  tab.click("See those slips")
  expect tab.texts(css(".row-link")) == ["No. 4", "No. 2"]
}

test "a printed statement carries the warning just if its party is on such a slip" {
  set_time_limit(120s)
  tab = open_book("/", bos_book(settled_on: april_1, later: [tomorrows(depot, groen)]))
  expected: List<(Int, List<Text>)> = [
    (bos, ["{one_slip} See No. 2."]),
    (kok, []),
    (groen, ["{one_slip} See No. 4."]),
    (depot, ["{two_slips} See No. 2 and No. 4."]),
  ]

  for (party, printed) in expected {
    tab.visit("/parties/{party}")
    tab.set_printing(true)
    expect warnings(tab) == printed
    tab.set_printing(false)
  }
}

test "the warning ends when the slip's date is put right" {
  tab = open_book("/slips/4", bos_book(later: [tomorrows(depot, groen)]))
  tab.click("Correct or dispute")
  tab.type("Date", "2027-03-01")
  expect warnings(tab) == [on_screen]
  tab.click("Save slip")
  expect warnings(tab).is_empty() and offers(tab).size == 2
}

test "a slip that's written just after midnight isn't ahead, in any tab" {
  set_time_limit(120s)
  tab = open_past_midnight("/", bos_book())
  writer = if each(true, false) { tab } else { open_tab("/") }
  write_slip(writer, "Depot", "Kok", "1")
  writer.click("Save slip")
  expect warnings(tab).is_empty()
  expect offers(tab) == ["Bos → Groen, 2 trolleys", "Kok → Groen, 7 trolleys"]
}

test "a settlement that's ahead can be reopened, but if its slip is too, that has to be voided" {
  both = Slip { ..bos_book(settled_on: april_1).slips[1], date: days_ago(-1) }
  tab = open_book("/slips/4", bos_book(settled_on: april_1, later: [both]))
  tab.click("Reopen the dispute")
  tab.click("Erase the settlement")
  expect tab.is_visible("A slip can't be dated after today.")
  tab.click("Void")
  expect warnings(tab) == [on_screen]
  tab.visit("/slips/2")
  tab.click("Reopen the dispute")
  tab.click("Erase the settlement")
  expect warnings(tab).is_empty()
  expect offers(tab) == ["Bos → Groen, 2 trolleys", "Kok → Groen, 6 trolleys"]
}
