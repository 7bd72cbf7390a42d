import ./equipment { per_kind }

fn from(day: Day, daily_rent: DailyRent) -> DatedTerms {
  DatedTerms {
    start: Date.from_day_number(day),
    kinds: per_kind(_ => Terms { free_days: 3, daily_rent }),
  }
}

// The rent is €1 at first, €2 from day 20,010 and €3 from day 20,020.
fn rising() -> Schedule {
  var terms = Schedule(from(0, 1).kinds)
  for set in [from(20_020, 3), from(20_010, 9), from(20_010, 2)] { terms.put(set) }
  terms
}

fn rents(terms: Schedule) -> List<DailyRent> {
  [0, 20_009, 20_010, 20_019, 20_020, 90_000].map(day => terms.on(day, :shelf).daily_rent)
}

test "terms hold from their date until the next, in whatever order they were saved" {
  var terms = rising()
  expect terms.sets.size == 3 and rents(terms) == [1, 1, 2, 2, 3, 3]
  terms.remove(1)
  expect rents(terms) == [1, 1, 1, 1, 3, 3]
  terms.put(from(first_start.day_number(), 5))
  expect rents(terms) == [5, 5, 5, 5, 3, 3]
}

test "a period is cut where new terms start" {
  expect rising().stretches(:bucket, 20_008, 20_020) == [
    Stretch { after: 20_008, through: 20_009, daily_rent: 1 },
    Stretch { after: 20_009, through: 20_019, daily_rent: 2 },
    Stretch { after: 20_019, through: 20_020, daily_rent: 3 },
  ]
  expect rising().stretches(:bucket, 20_009, 20_019).size == 1
  expect rising().stretches(:bucket, 20_015, 20_015).is_empty()
}

test "saved terms are read only if they're in order, and start in 2000" {
  text = json.encode(rising())
  expect json.try_decode<Schedule>(text) == rising()
  expect json.try_decode<Schedule>(`{"sets":[]}`) is none
  expect json.try_decode<Schedule>(text.replace("2000-01-01", "2000-01-02")) is none
  expect json.try_decode<Schedule>(text.replace("2024-10-24", "2024-10-14")) is none
}
