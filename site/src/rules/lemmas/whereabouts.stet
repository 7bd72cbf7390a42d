// The lemmas that the proofs about the fleet's shares use.
part of whereabouts

spec fn held_in_all(pool: Pool, party: PartyId) -> Int {
  agreed_in(pool.account(party)) + disputed_in(pool.account(party))
}

proof fn splits_by_role(parties: [Party], pool: Pool) {
  claim parties.sum(it => held_in_all(pool, it.id))
    == agreed_with(:depot, parties, pool)
      + agreed_with(:grower, parties, pool)
      + agreed_with(:buyer, parties, pool)
      + parties.sum(it => disputed_in(pool.account(it.id)))

  if parties.size > 0 { splits_by_role(parties[1..], pool) }
}

// Adding up party by party gives the same as adding up slip by slip.
proof fn parties_hold_it_all(book: Book, ledger: Ledger, kind: Kind) {
  require is_sound(book) and follows(ledger, book.slips, book.terms)
  claim book.parties.sum(it => held_in_all(ledger.of(kind), it.id))
    == book.slips.sum(it => bought(it, kind) - lost(it, kind))

  prove every slip in book.slips {
    book.parties.sum(party => moved(slip, kind, party.id)) == bought(slip, kind) - lost(slip, kind)
  } by {
    moves_among(book.parties, slip, kind)
  }

  prove every party in book.parties {
    held_in_all(ledger.of(kind), party.id) == book.slips.sum(slip => moved(slip, kind, party.id))
  } by {
    account.sum_splits(
      book.slips,
      slip => moved(slip, kind, party.id),
      slip => gain(slip, kind, party.id),
      slip => still_disputed(slip, kind, party.id),
    )
  }

  sum_by_rows_or_columns(
    book.parties,
    book.slips,
    (party, slip) => moved(slip, kind, party.id),
    party => held_in_all(ledger.of(kind), party.id),
    slip => bought(slip, kind) - lost(slip, kind),
  )
}

spec fn moved(slip: Slip, kind: Kind, party: PartyId) -> Int {
  gain(slip, kind, party) + still_disputed(slip, kind, party)
}

// A slip only moves anything for those that it names, each of whom is in the list once at most.
proof fn moves_among(parties: [Party], slip: Slip, kind: Kind) {
  require parties.all_distinct(it => it.id)
  require slip.movement.sender() != slip.movement.receiver()
  claim parties.sum(party => moved(slip, kind, party.id))
    == moved_if_listed(slip, kind, slip.movement.sender(), parties)
      + moved_if_listed(slip, kind, slip.movement.receiver(), parties)

  if parties.size > 0 { moves_among(parties[..parties.size - 1], slip, kind) }
}

spec fn moved_if_listed(slip: Slip, kind: Kind, party: PartyId?, parties: [Party]) -> Int {
  id = party else return 0
  only_if(is_among(parties, id), moved(slip, kind, id))
}
