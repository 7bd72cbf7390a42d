import json
import random
import test_tabs { BrowserTab, css }
import time { Date }
import ../rules/book { Book }
import ../rules/equipment { Euros, Kind, Terms, per_kind }
import ../rules/schedule { DatedTerms }
import ../testing/billing_books { plain_book, raised_book }
import ../testing/dates { in_2027 }
import ../testing/fixtures { set_terms, trolley_terms }
import ../testing/opening { open_book }
import ../testing/reading { ask_about, stored_book }
import ../testing/steps { close_in }

with test_tabs

const labels = ["Free days", "Daily rent", "Loss price"]

fn trolley_figures(tab: BrowserTab) -> Text {
  labels.map(label => tab.value("{label} for a trolley")).join(" ")
}

// Oldest first.
fn totals(tab: BrowserTab) -> List<Text> { tab.texts(css(".invoices td:nth-child(5)")).reversed() }

test "backdating a loss price leaves the old rent and the later terms as they were" {
  set_time_limit(120s)
  tab = open_book("/settings", plain_book())
  tab.type("Free days for a trolley", "5")
  tab.type("Daily rent for a trolley", "1.50")
  tab.type("Starting on", "2027-02-15")
  tab.click("Save terms")
  tab.type("Loss price for a trolley", "90.00")
  tab.type("Starting on", "2000-01-01")
  expect trolley_figures(tab) == "3 1.00 90.00"
  tab.click("Save terms")
  close_in(tab, "January")
  expect totals(tab) == ["€80.00", "€12.00"]
  asked = ask_about(tab, "February")
  expect asked.contains("Bos: €238.00") and asked.contains("Bos: 1 trolley on slip 7")

  tab.click("Settings")
  tab.type("Starting on", "2027-02-15")
  expect trolley_figures(tab) == "5 1.50 0.00"
  tab.type("Loss price for a trolley", "90.00")
  tab.click("Save terms")
  close_in(tab, "February")
  expect totals(tab)[2..] == ["€328.00", "€140.00", "€106.50"]
}

test "a figure that isn't typed comes from the newest terms, even if this tab missed their saving" {
  tab = open_book("/settings", plain_book())
  tab.type("Loss price for a trolley", "70")
  tab.store(:unsent, "book", json.encode(raised_book()), is_heard: false)
  tab.click("Save terms")
  expect stored_book(tab).terms.sets[1..]
    == [trolley_terms(in_2027(2, 15), 5, 1.50, 90), trolley_terms(in_2027(3, 1), 5, 1.50, 70)]
}

// The nine figures are numbered as they're laid out, three for each kind. Here all are whole.
type Step = enter(figure: Int, value: Int) | choose(Text) | save

const starts = [
  "2000-01-01", "2027-02-14", "2027-02-15", "2027-03-01", "2027-04-01", "1999-12-31", "",
]

// A page's steps are slow, so a few long sessions take the place of many short ones.
fn drawn_steps(seed: Int) -> List<Step> {
  var rng = random.new(seed)
  List.filled_by(40, _ => match rng.below(5) {
    0 | 1 => Step.enter(rng.below(9), rng.below(4))
    2 | 3 => Step.choose(starts[rng.below(starts.size)])
    else => Step.save
  })
}

fn field_of(figure: Int) -> Text { "{labels[figure % 3]} for a {Kind.all[figure / 3].one}" }

fn terms_of(start: Str, figures: [Int]) -> DatedTerms {
  kinds = per_kind(kind => {
    own = figures[3 * Int(kind)..]
    Terms {
      free_days: own[0],
      daily_rent: Euros.units(100 * own[1]),
      loss_price: Euros.units(100 * own[2]),
    }
  })

  DatedTerms { start: Date.parse(start) else panic("that's a date"), kinds }
}

// The form as the owner describes it. Its dates are texts, which sort as the dates do.
data Model {
  saved: Map<Text, List<Int>>,
  start: Text = "2027-03-01",
  shown: List<Int> = [],
  typed: Set<Int> = Set(),
}

fn Model.choose(edit self, start: Str) {
  @start = start
  latest = @saved.keys().filter(it => it <= start).max() else return
  in_force = @saved.get(latest) else panic("that's one of its keys")
  @shown = List.filled_by(9, at => if @typed.has(at) { @shown[at] } else { in_force[at] })
}

// The form goes back to today once the terms have changed.
fn Model.save(edit self) {
  if @start < "2000-01-01" { return }
  is_new = @saved.get(@start) != @shown
  @saved[copy @start] = copy @shown
  @typed = Set()
  if is_new { @choose("2027-03-01") }
}

fn Model.terms(self) -> List<DatedTerms> {
  @saved.map((start, figures) => terms_of(start, figures)).sorted_by(it => it.start)
}

// Every figure differs between the three sets of terms, and a typed one may equal what's shown.
test "whatever is typed, chosen and saved, just the typed figures differ from the date's own" {
  set_time_limit(240s)
  var model = Model { saved: Map() }, book = Book()
  for at, start in ["2000-01-01", "2027-02-15", "2027-04-01"] {
    model.saved[start] = List.filled_by(9, figure => (at + figure) % 4)
  }

  for terms in model.terms() { set_terms(edit book, terms) }
  model.choose("2027-03-01")
  tab = open_book("/settings", book)
  for step in drawn_steps(each(0..6)) {
    match step {
      :enter(figure, value) => {
        tab.type(field_of(figure), "{value}")
        model.shown[figure] = value
        model.typed.add(figure)
      }
      :choose(start) => {
        // Typed over another date, 1999-12-31 would pass through 2027-12-31, and choose that first.
        tab.type("Starting on", "")
        tab.type("Starting on", start)
        model.choose(start)
      }
      :save => {
        tab.click("Save terms")
        model.save()
        expect stored_book(tab).terms.sets == model.terms()
      }
    }

    expect List.filled_by(9, figure => tab.value(field_of(figure)).replace(".00", ""))
      == model.shown.map(it => "{it}")
  }
}
