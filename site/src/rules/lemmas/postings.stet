// The lemmas that the proofs about free days use.
part of postings

proof fn stays_fair(
  holding: Holding,
  posting: Posting,
  party: PartyId,
  free_days: Quantity,
  given: Allowance,
) {
  require is_fair(holding, given, posting.day) and given.most >= 0
  require posting.slip != given.slip or given.fewest <= free_days <= given.most
  require not (posting.change is :settlement(_, _, _, _, sent_on) and sent_on > posting.day)
  claim is_fair(after_posting(holding, posting, party, free_days), given, posting.day)
}
