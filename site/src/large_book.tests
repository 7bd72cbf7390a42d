// A book of 150 parties and 10,000 slips, opened in Chromium, whose storage has a real limit.
//
// Every load is 10 trolleys, 20 shelves and 100 buckets. One that's returned after five days costs
// 2 × €12 + 2 × €3 = €30. Trader 2 has returned 2,557 of those, and the other 148 traders 16 each.
// Each of the 149 also got a load ten days ago, which has cost 7 × €12 + 7 × €3 + 3 × €2 = €111.
import json
import test_tabs { BrowserTab, css }
import ./rules/book { Book, read_book }
import ./rules/equipment
import ./rules/our_details { OurDetails }
import ./rules/parties { Party }
import ./rules/places { Degrees }
import ./rules/slips { Slip }
import ./testing/dates { days_ago }
import ./testing/fixtures { close_next, counts, depot, party_at, slip_of }
import ./testing/opening { open_in_chromium, reload_with }
import ./testing/reading { download_all, rows, trolley_shares }
import ./testing/steps { choose_backup, save_details, write_slip }

with test_tabs

const load = counts(10, 20, 100)

// All are within 15 km of each other. The even ones are buyers, and the odd ones lack ten trolleys.
fn trader(id: Int) -> Party {
  var party = if id % 2 == 0 {
    party_at("Trader {id}", :buyer, 52.30)
  } else {
    party_at("Trader {id}", :grower, 52.30, stock: counts(20, 0, 0))
  }

  party.place.latitude += Degrees.units(id * 500)
  Party { ..party, id }
}

// On every tenth return two trolleys are disputed, and are later found to have arrived.
fn trips_of(id: Int) -> List<Slip> {
  var trips = List<Slip>()
  for trip in 0..(if id == 2 { 2557 } else { 16 }) {
    ago = 20 + if id == 2 { trip / 5 } else { trip * 30 + id % 30 }
    var back = slip_of(days_ago(ago - 5), :handover(id, depot), load)
    if trip % 10 == 0 {
      back.lines.trolleys = slips.Line { count: 10, disputed: 2, arrived: 2 }
      back.settled_on = days_ago(ago - 8)
    }

    trips.extend([slip_of(days_ago(ago), :handover(depot, id), load), back])
  }

  trips + [slip_of(days_ago(10), :handover(depot, id), load)]
}

// This is written as text, since a book checks all of its slips each time that it's given one.
fn large_backup(more: [Slip] = []) -> Text {
  var parties: List<Party> = [Party { ..party_at("Auction", :depot, 52.20), id: depot }]
  var all: List<Slip> = [slip_of(days_ago(600), :purchase(depot), counts(5000, 10_000, 50_000))]
  for id in 2..=150 {
    parties.push(trader(id))
    all.append(trips_of(id))
  }

  all.extend(more)
  all.sort_by(it => it.date)
  for at in 0..all.size { all[at].number = at + 1 }
  "\{\"parties\":{json.encode(parties)},\"slips\":{json.encode(all)},\"last_party_id\":150}"
}

// Every month from July 2025 to January 2027 is closed, and every invoice is paid. Our details are
// as long as they can be.
fn billed_backup() -> Text {
  var book = read_book(large_backup())
  long = "🌷".repeat(80)
  book.our_details = OurDetails { name: long, address: long, account: long, days_to_pay: 365 }
  for _ in 0..19 { close_next(edit book, days_ago(0)) }
  for invoice in copy book.invoices {
    book.add_payment(
      copy book.parties[invoice.bill.party - 1],
      invoice.total(),
      days_ago(0),
      days_ago(0),
    )
  }

  json.encode(book)
}

fn open_large_book(backup: Str = large_backup()) -> BrowserTab {
  tab = open_in_chromium("/settings")
  choose_backup(tab, backup)
  expect tab.is_visible("Restore a backup of 10,000 slips?")
  tab.click("Replace the book")
  tab
}

test "a large book is kept, and takes another slip" {
  set_time_limit(120s)
  tab = open_large_book()
  expect trolley_shares(tab) == "3,510 740 750 0"
  expect tab.texts(css(".stats dd"))[..3] == ["€164,289.00", "€2,533.00", "0 slips"]

  write_slip(tab, "Trader 2", "Auction", "7")
  tab.click("Save slip")
  expect tab.is_visible("Slip 10001 is saved.")
  tab.reload()
  expect trolley_shares(tab) == "3,517 740 743 0"
  tab.click("Slips")
  expect rows(tab, ".slips")[0]
    == "No. 10001 | Mar 1, 2027 | Trader 2 | Auction | 7 | 0 | 0 | Agreed"
}

test "a large book has its handovers, and a statement of 5,115 slips" {
  set_time_limit(120s)
  tab = open_large_book()
  tab.click("Handovers")
  expect tab.texts(css(".suggestion strong")) == List.filled(74, Text("10 trolleys"))
  expect tab.count(css(".pin")) == 150

  tab.visit("/parties/2")
  expect tab.is_visible("€76,821.00 rent to date")
  tab.click("Rent by issue")
  lines = download_all(tab)[1..].map(it => it.split(',').list())
  expect lines.size == 3 * 2558
  expect lines.sum(cells => equipment.Euros.read(cells[8]) else panic("that's the rent")) == 76_821
}

test "a statement of 7,674 lines is printed whole" {
  set_time_limit(480s)
  tab = open_large_book()
  tab.visit("/parties/2")
  tab.click("Rent by issue")
  tab.set_printing(true)
  rents = tab.texts(css(".details td:last-child")).map(it => it.replace("€", ""))
  expect rents.size == 3 * 2558
  expect rents.sum(it => equipment.Euros.read(it) else panic("that's the rent")) == 76_821
}

// All that's left out is today's €2,533 of the €164,289.
test "a large book closes its twentieth month, and its invoices add up to its rent" {
  set_time_limit(120s)
  tab = open_large_book(billed_backup())
  tab.click("Invoices")
  tab.click("Close February 2027")
  expect tab.has_text(css("dialog"), "This makes 149 invoices")
  expect tab.bounding_boxes(css("dialog :is(h2, button)")).all(box => box.y >= 0.0)
  tab.click("Close the month")
  expect tab.is_visible("February 2027 is closed.")
  tab.reload()
  lines = download_all(tab)[1..].map(it => it.split(',').list())
  expect lines.sum(cells => equipment.Euros.read(cells[4]) else panic("that's the total"))
    == 161_756
  expect lines.count(cells => cells[5] != "0.00") == 149
  expect lines.all(cells => cells[6] == "2028-02-29")
}

// 10,400 slips, as the page from before our details saved them. The browser can just hold it twice.
fn half_full_old_book() -> Text {
  voided = Slip { ..slip_of(days_ago(5), :purchase(depot), counts(1, 0, 0)), is_void: true }
  start = "\{\"stet_version\":2,\"terms\":{json.encode(Book().terms)},"
  start + large_backup(List.filled(400, voided))[1..]
}

test "a large book from before our details closes all 20 months, even if it had lost its room" {
  set_time_limit(600s)
  old_text = half_full_old_book()
  expect 2_600_000 < old_text.size < 2_621_300
  tab = open_in_chromium("/settings")
  if each(true, false) {
    reload_with(tab, old_text)
    save_details(tab, name: "Trolley Pool")
  } else {
    // This is what the page left behind when it first saved such a book.
    var named = read_book(old_text)
    named.our_details.name = "Trolley Pool"
    tab.store(:unsent, "book", json.encode(named))
    tab.store(:unsent, "book.replaced", old_text)
    tab.reload()
  }

  tab.click("Invoices")
  for _ in 0..20 {
    tab.click(css("header button.primary"))
    tab.click("Close the month")
    expect not tab.is_visible(css(".alert.danger"))
  }

  tab.reload()
  expect tab.texts(css("hgroup p"))[0].starts_with("The book is closed through February 2027.")
  tab.click("Settings")
  expect tab.value("Our name") == "Trolley Pool"
}
