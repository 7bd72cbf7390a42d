import json
import test_tabs { BrowserTab, css, open_tab, role, wait }
import ../rules/equipment { Count }
import ../rules/slips { Slip }
import ../testing/billing_books { billed_book }
import ../testing/dates { days_ago }
import ../testing/fixtures { bos, buyer, counts, depot, slip_of, small_book }
import ../testing/opening { open_book }
import ../testing/reading { download_all, problem, rows }
import ../testing/steps { restore_backup }

with test_tabs

test "a statement lists what's still owed, oldest first" {
  tab = open_book("/parties/2")
  expect tab.texts(css(".holding h2")) == ["15 trolleys", "20 shelves", "0 buckets"]
  expect tab.texts(css(".holding small")) == ["Owed, and 2 more in dispute", "Owed", "Owed"]
  expect tab.texts(css(".holding dt"))
    == ["No. 2, 35 days old", "No. 3, 20 days old", "No. 5, 10 days old", "No. 2, 35 days old"]
  expect tab.texts(css(".holding dd")) == ["6", "6", "3", "20"]
  tab.click("Its slips")
  expect tab.texts(css(".row-link")) == ["No. 5", "No. 4", "No. 3", "No. 2"]
  tab.visit("/parties/3")
  expect tab.texts(css(".holding dt"))[0] == "No. 6, 2 days old, free"
}

test "the rent comes to the same by month and by issue" {
  tab = open_book("/parties/2")
  expect tab.is_visible("€581.60 rent to date")
  expect rows(tab, ".details") == [
    "March 2027 | €18.00 | €3.00 | €0.00 | €21.00",
    "February 2027 | €405.60 | €84.00 | €26.00 | €515.60",
    "January 2027 | €36.00 | €9.00 | €0.00 | €45.00",
  ]

  tab.click("Rent by issue")
  expect rows(tab, ".details") == [
    "Trolleys | 3 | Feb 19, 2027, No. 5 | Still owed | 7 | €25.20",
    "Trolleys | 6 | Feb 9, 2027, No. 3 | Still owed | 17 | €122.40",
    "Trolleys | 4 | Jan 25, 2027, No. 2 | Feb 14, 2027, No. 4 | 17 | €81.60",
    "Trolleys | 6 | Jan 25, 2027, No. 2 | Still owed | 32 | €230.40",
    "Shelves | 20 | Jan 25, 2027, No. 2 | Still owed | 32 | €96.00",
    "Buckets | 100 | Jan 25, 2027, No. 2 | Feb 14, 2027, No. 4 | 13 | €26.00",
  ]

  lines = download_all(tab)
  expect lines.size == 7 and lines[3] == "3,Trolleys,4,2027-01-25,2,2027-02-14,4,17,81.60,handed on"
}

// The buyer says that it returned some trolleys, and the depot disputes some of those.
fn return_of(count: Count, ago: Int, disputed: Count = 0) -> Slip {
  slip_of(days_ago(ago), :handover(buyer, depot), counts(count, 0, 0), counts(disputed, 0, 0))
}

fn settled(take slip: Slip, ago: Int, arrived: Count) -> Slip {
  slip.lines.trolleys.arrived = arrived
  Slip { ..slip, settled_on: days_ago(ago) }
}

// Slip 2 issues ten trolleys to the buyer on 30 January, and the later slips follow it.
fn open_issues(later: List<Slip>) -> BrowserTab {
  var book = small_book(days_ago(59))
  for slip in [slip_of(days_ago(30), :handover(depot, buyer), counts(10, 0, 0))] + later {
    _ = book.add_slip(slip, days_ago(0))
  }

  tab = open_book("/parties/2", book)
  tab.click("Rent by issue")
  tab
}

test "trolleys that never arrived are still owed, and on no other line" {
  tab = open_issues([settled(return_of(10, ago: 25, disputed: 10), ago: 0, arrived: 0)])
  expect rows(tab, ".details") == ["Trolleys | 10 | Jan 30, 2027, No. 2 | Still owed | 2 | €24.00"]
}

const four_in_dispute: List<Text> = [
  "Trolleys | 6 | Jan 30, 2027, No. 2 | Feb 4, 2027, No. 3 | 2 | €14.40",
  "Trolleys | 4 | Jan 30, 2027, No. 2 | In dispute, Feb 4, 2027, No. 3 | 2 | €9.60",
]

test "trolleys in an open dispute aren't shown as handed on" {
  tab = open_issues([return_of(10, ago: 25, disputed: 4)])
  expect rows(tab, ".details") == four_in_dispute
  expect download_all(tab) == [
    "line,equipment,count,issued,issue_slip,returned,return_slip,days_charged,rent,status",
    "1,Trolleys,6,2027-01-30,2,2027-02-04,3,2,14.40,handed on",
    "2,Trolleys,4,2027-01-30,2,2027-02-04,3,2,9.60,in dispute",
  ]
}

// Four of the ten are disputed on 4 February, and on the 20th it's settled that one arrived.
fn short_return() -> Slip {
  settled(return_of(10, ago: 25, disputed: 4), ago: 9, arrived: 1)
}

const seven_handed_on = "Trolleys | 7 | Jan 30, 2027, No. 2 | Feb 4, 2027, No. 3 | 2 | €16.80"

test "what arrived joins what was handed on, until the dispute is reopened" {
  tab = open_issues([short_return()])
  expect rows(tab, ".details")
    == [seven_handed_on, "Trolleys | 3 | Jan 30, 2027, No. 2 | Still owed | 11 | €39.60"]
  expect tab.is_visible("€56.40 rent to date")

  tab.visit("/slips/3")
  expect tab.texts(css(".matches li")) == [
    "6 trolleys Issued Jan 30, 2027, kept 5 days No. 2",
    "4 trolleys (disputed) Issued Jan 30, 2027, kept 5 days No. 2",
  ]

  tab.click("Reopen the dispute")
  tab.click("Erase the settlement")
  tab.visit("/parties/2")
  tab.click("Rent by issue")
  expect rows(tab, ".details") == four_in_dispute
}

test "trolleys that go on a later slip take their earlier days with them" {
  tab = open_issues([short_return(), return_of(2, ago: 4)])
  expect rows(tab, ".details") == [
    seven_handed_on,
    "Trolleys | 2 | Jan 30, 2027, No. 2 | Feb 25, 2027, No. 4 | 7 | €16.80",
    "Trolleys | 1 | Jan 30, 2027, No. 2 | Still owed | 11 | €13.20",
  ]
  expect tab.is_visible("€46.80 rent to date")
}

test "trolleys that were disputed twice are charged for the days round both disputes" {
  tab = open_issues([
    short_return(),
    settled(return_of(3, ago: 4, disputed: 3), ago: 2, arrived: 0),
  ])
  expect rows(tab, ".details")
    == [seven_handed_on, "Trolleys | 3 | Jan 30, 2027, No. 2 | Still owed | 9 | €32.40"]
  expect tab.is_visible("€49.20 rent to date")
}

// Four come back from a dispute on 14 February. The next takes the six that never left, and those
// come back on the 20th. So the four go first, though the six have been charged for more days.
test "of one issue's trolleys, those in hand the longest without a break go first" {
  tab = open_issues([
    settled(return_of(4, ago: 25, disputed: 4), ago: 15, arrived: 0),
    settled(return_of(6, ago: 10, disputed: 6), ago: 9, arrived: 0),
    return_of(5, ago: 4),
  ])
  expect rows(tab, ".details") == [
    "Trolleys | 4 | Jan 30, 2027, No. 2 | Feb 25, 2027, No. 5 | 13 | €62.40",
    "Trolleys | 1 | Jan 30, 2027, No. 2 | Feb 25, 2027, No. 5 | 22 | €26.40",
    "Trolleys | 5 | Jan 30, 2027, No. 2 | Still owed | 26 | €156.00",
  ]
}

test "lines go by their slips' dates, however late the settlement, and the file marks a loss" {
  loss = slip_of(days_ago(20), :loss(buyer), counts(1, 0, 0))
  tab = open_issues([settled(return_of(4, ago: 25, disputed: 4), ago: 9, arrived: 4), loss])
  expect download_all(tab)[1..] == [
    "1,Trolleys,4,2027-01-30,2,2027-02-04,3,2,9.60,handed on",
    "2,Trolleys,1,2027-01-30,2,2027-02-09,4,7,8.40,lost",
    "3,Trolleys,5,2027-01-30,2,,,27,162.00,still owed",
  ]
}

test "lines are sorted by their rent, and not by the words for it" {
  tab = open_book("/parties/{bos}", billed_book())
  tab.click("Rent by issue")
  tab.click(role(:button, "Rent"))
  expect tab.texts(css(".details td:last-child")) == ["€31.00", "€72.00", "€222.50"]
}

test "a party with slips can be renamed, but can't be removed or change its role" {
  tab = open_book("/parties/2")
  expect not tab.is_visible("Remove")
  tab.click("Edit")
  tab.type("Name", "Bloom Imports")
  tab.type("Role", "Depot")
  tab.click("Save party")
  expect problem(tab) == "A party that's on a slip can't change its role."
  tab.type("Role", "Buyer")
  expect tab.value(css(".trio label:first-child input")) == "2"
  tab.click("Save party")
  tab.click("New slip")
  expect tab.value("From") == "Bloom Imports"
}

test "a party with no slips can be removed" {
  tab = open_book("/parties/3", small_book(days_ago(1)))
  tab.click("Remove")
  tab.click("Remove party")
  expect tab.texts(css(".row-link")) == ["Auction", "Bloom Export"]
  tab.visit("/parties/3")
  expect tab.is_visible("That party isn't in the book")
}

test "an edit doesn't write over another tab's change to the party" {
  (first, second) = (open_book("/parties/3"), open_tab("/parties/3"))
  first.click("Edit")
  first.type("Name", "Red Roses")
  second.click("Edit")
  second.type(role(:field, "Trolleys"), "40")
  second.click("Save party")
  first.click("Save party")
  expect problem(first) == "Green Roses has been changed meanwhile. Please open it again."
  first.click("Cancel")
  first.click("Edit")
  expect (first.value("Name"), first.value(role(:field, "Trolleys"))) == ("Green Roses", "40")
}

test "an edit or a removal doesn't fall on whoever has that id in another book" {
  (editing, removing) = (open_book("/parties/3", small_book(days_ago(1))), open_tab("/parties/3"))
  editing.click("Edit")
  removing.click("Remove")
  settings = open_tab("/settings")
  restore_backup(
    settings,
    json.encode(small_book(days_ago(1))).replace("Green Roses", "Tulip Fields"),
  )

  editing.click("Save party")
  removing.click("Remove party")
  settings.click("Parties")
  expect settings.texts(css(".row-link")) == ["Auction", "Bloom Export", "Tulip Fields"]
  expect editing.texts(css("dialog h2")) == ["Edit Green Roses"]
  expect removing.is_visible("Green Roses has been changed meanwhile. Please open it again.")
}

test "a new working stock changes what's suggested" {
  tab = open_book("/parties/3")
  tab.click("Edit")
  for (field, count) in [("Trolleys", "4"), ("Shelves", "7"), ("Buckets", "9")] {
    tab.type(role(:field, field), count)
  }

  tab.click("Save party")
  tab.click("Handovers")
  expect tab.is_visible("3 trolleys and 7 shelves")
}

test "an issue is called free up to its last free day, and is charged from the next" {
  tab = open_book("/parties/3")
  wait(24h)
  expect tab.texts(css(".holding dt"))[0] == "No. 6, 3 days old, free"
  expect tab.is_visible("€0.00 rent to date")
  wait(24h)
  expect tab.texts(css(".holding dt"))[0] == "No. 6, 4 days old"
  expect tab.is_visible("€1.20 rent to date")
}
