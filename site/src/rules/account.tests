// Ten items came on day 10 and five on day 12, each with three free days.
fn two_issues() -> Account {
  var account = Account()
  account.receive(10, 1, 10, 13)
  account.receive(5, 2, 12, 15)
  account
}

test "rent starts on the day after the last free one" {
  account = two_issues()
  expect account.rent_days(0, 13) == 0
  expect account.rent_days(0, 14) == 10
  expect account.rent_days(0, 16) == 10 * 3 + 5
  expect account.rent_days(15, 16) == 15
}

test "a return stops the rent on the oldest items" {
  var account = two_issues()
  account.hand_on(min(12, account.agreed()), 3, 16)
  expect account.returns.map(it => (it.lot.slip, Int(it.lot.count))) == [(1, 10), (2, 2)]
  expect account.rent_days(0, 20) == 10 * 3 + 2 * 1 + 3 * 5
}

test "a dispute stops the clock, and keeps the free days that were left" {
  var account = two_issues()
  account.hand_on(min(12, account.agreed()), 3, 14, way: :disputed)
  expect (account.agreed(), account.disputed()) == (3, 12)
  expect account.rent_days(14, 30) == 3 * 15

  account.settle(3, 14, 30, 4, 8)
  expect account.lots == [
    Lot {
      slip: 1,
      issued: 10,
      free_until: 30,
      count: 6,
      earlier: Frozen.of(Spell { after: 13, through: 14 }),
    },
    Lot { slip: 2, issued: 12, free_until: 15, count: 3 },
    Lot {
      slip: 2,
      issued: 12,
      free_until: 31,
      count: 2,
      earlier: Frozen.of(Spell { after: 15, through: 14 }),
    },
  ]
  expect account.disputed() == 0
}

test "items keep their days through thousands of disputes" {
  var account = Account()
  account.receive(10, 1, 10, 10)
  for slip in 2..=5001 {
    day = 7 + 2 * slip
    account.hand_on(min(10, account.agreed()), slip, day, way: :disputed)
    account.settle(slip, day, day + 1, 0, 10)
  }

  // They're charged on every other day, from day 11.
  expect account.lots.map(lot => (lot.earlier_days(0, 14), lot.earlier_days(0, 10_010)))
    == [(2, 5000)]
}
