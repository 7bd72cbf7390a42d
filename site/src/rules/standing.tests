import ../testing/billing_books { raised_book, rents_to_date }
import ../testing/fixtures { trolley_terms }
import ./book { usual_terms }

test "each band ends on the day that its title says" {
  var account = Account()
  for (age, count) in [(-1, 1), (7, 2), (8, 10), (14, 20), (15, 100), (30, 200), (31, 1000)] {
    account.receive(count, 1, 100 - age, 103 - age)
  }

  expect ages_in(account, 100) == Ages { fresh: 3, ripe: 30, late: 300, wilted: 1000 }
}

test "growers and buyers pay rent, and depots don't" {
  var account = Account()
  account.receive(10, 1, 100, 103)
  terms = Schedule(usual_terms)
  expect rent_for(account, :buyer, terms, :trolley, all_days_to(105)) == 24
  expect rent_for(account, :grower, terms, :trolley, one_day(105)) == 12
  expect rent_for(account, :depot, terms, :trolley, all_days_to(105)) == 0
}

test "the months leave no day out, and count none twice" {
  (some(first), some(today)) =
    (Date.of(2027, 12, 31), Date.of(2028, 3, 5)) else panic("those are dates")
  months = months_back_to(first, today)
  expect months.map(it => it.through - it.after) == [5, 29, 31, 31]
  expect months[0].through == today.day_number()
  for at in 1..months.size { expect months[at].through == months[at - 1].after }
  expect months_back_to(today, first).is_empty()
}

type Offset = Int where 0 <= it <= 800

test "the months' rent adds up to the rent to date, whatever the dates of issues and terms" (
  issues: List<Offset>,
  changes: List<(Offset, equipment.DailyRent)>,
  now: Offset,
) {
  var account = Account()
  days = issues.sorted().map(it => 20_000 + it)
  for day in days { account.receive(1, 1, day, day + 3) }
  today = 20_000 + now
  var terms = Schedule(usual_terms)
  for (start, rent) in changes {
    terms.put(trolley_terms(Date.from_day_number(20_000 + start), 3, rent))
  }

  months =
    months_back_to(Date.from_day_number(days.first() else today), Date.from_day_number(today))
  expect months.sum(month => rent_for(account, :buyer, terms, :trolley, month))
    == rent_for(account, :buyer, terms, :trolley, all_days_to(today))
}

test "new terms change the rent from their date, and the free days of later issues" {
  expect rents_to_date(raised_book()) == [0, 325.50, 158, 117]
}
