// The lemmas that the proofs about rent use.
part of standing

// Adding up stretch by stretch gives the same as adding up day by day.
pub proof fn stretches_add_up(
  account: Account,
  stretches: [Stretch],
  terms: Schedule,
  kind: Kind,
  after: Day,
  through: Day,
) {
  require covers(stretches, terms, kind, after, through)
  claim rent_day_by_day(account, terms, kind, after, through)
    == stretches.sum(it => it.daily_rent.units * charged_day_by_day(account, it.after, it.through))

  last = stretches.last() else return
  stretches_add_up(account, stretches[..stretches.size - 1], terms, kind, after, last.after)
  rent_splits(account, terms, kind, after, last.after, through)
  at_one_rent(account, terms, kind, last.after, through, last.daily_rent.units)
}

pub proof fn rent_splits(
  account: Account,
  terms: Schedule,
  kind: Kind,
  after: Day,
  middle: Day,
  through: Day,
) {
  require after <= middle <= through
  decreases through - middle
  claim rent_day_by_day(account, terms, kind, after, through)
    == rent_day_by_day(account, terms, kind, after, middle)
      + rent_day_by_day(account, terms, kind, middle, through)

  if middle < through {
    rent_splits(account, terms, kind, after, middle, through - 1)
  }
}

proof fn at_one_rent(
  account: Account,
  terms: Schedule,
  kind: Kind,
  after: Day,
  through: Day,
  cents: Int,
) {
  require every day in after + 1..=through { terms.on(day, kind).daily_rent.units == cents }
  decreases through - after
  claim rent_day_by_day(account, terms, kind, after, through)
    == cents * charged_day_by_day(account, after, through)

  if after < through { at_one_rent(account, terms, kind, after, through - 1, cents) }
}
