// The lemmas that the proofs about free days use.
part of postings

proof fn stays_fair(holding: Holding, posting: Posting, party: PartyId, free_days: Amount) {
  require is_fair(holding, free_days, posting.day)
  require not (posting.change is :settlement(_, _, _, _, sent_on) and sent_on > posting.day)
  claim is_fair(after_posting(holding, posting, party, free_days), free_days, posting.day)
}
