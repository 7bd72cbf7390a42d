// The lemmas that the proofs about an invoice's lines use.
part of billing

proof fn cost_splits(usage: Usage, terms: Schedule, after: Day, middle: Day, through: Day) {
  require after <= middle <= through

  spec whole = Period { after, through }
  spec first = Period { after, through: middle }
  spec second = Period { after: middle, through }
  claim cost_in(whole, usage, terms) == cost_in(first, usage, terms) + cost_in(second, usage, terms)
  claim cost_in(first, usage, terms) >= 0 and cost_in(second, usage, terms) >= 0

  standing.rent_splits(usage.accounts.trolleys, terms, :trolley, after, middle, through)
  standing.rent_splits(usage.accounts.shelves, terms, :shelf, after, middle, through)
  standing.rent_splits(usage.accounts.buckets, terms, :bucket, after, middle, through)
  account.sum_splits(
    usage.losses,
    slip => price_in(whole, slip, terms),
    slip => price_in(first, slip, terms),
    slip => price_in(second, slip, terms),
  )
}

// A month costs no more than all the days before a later one do.
proof fn costs_no_more(usage: Usage, terms: Schedule, month: Month, later: Month) {
  require month < later
  claim 0
    <= cost_in(days_of(month), usage, terms)
    <= cost_in(all_days_to(days_of(later).after), usage, terms)

  // Those days are the ones before the month, its own, and the ones after it.
  invoices.months_follow(month, later)
  cost_splits(usage, terms, 0, days_of(month).after, days_of(month).through)
  cost_splits(usage, terms, 0, days_of(month).through, days_of(later).after)
}
