// The lemmas that the proofs about a pool use.
part of pool

proof fn charges_the_next_day(
  before: Account,
  after: Account,
  earlier: [Posting],
  posting: Posting,
  party: PartyId,
  terms: Schedule,
  kind: Kind,
  day: Day,
) {
  require every it in earlier { it.day <= posting.day }
  require account.keeps_the_past(before, after, posting.day)
    and account.has_no_return_after(before, posting.day)
  require charged_on(before, day) == paying_on(earlier, party, terms, kind, day)
  require holding_of(after) == holding_after(earlier + [posting], party, terms, kind)
  claim charged_on(after, day) == paying_on(earlier + [posting], party, terms, kind, day)

  if day <= posting.day {
    // The posting comes too late to matter to that day.
    prove (earlier + [posting]).filter(it => it.day < day) == earlier.filter(it => it.day < day)
  } else {
    // That day begins with the lots as they are now.
    filter_all(earlier + [posting], it => it.day < day)
    lots.counts_its_items(after.lots)
    prove charged_on(after, day) == lots.past_free_days_on(after.lots, day)
    prove paying_on(earlier + [posting], party, terms, kind, day)
      == items.paying(holding_of(after), day)
  }
}
