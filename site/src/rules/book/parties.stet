// How the book adds, changes and removes a party.
part of book

// Gives the party an id that nobody has had before.
pub fn Book.add_party(edit self, party: Party) -> PartyId {
  claim if is_sound(old self) and old @last_party_id < u32.max_value() {
    succeeds == is_free_name(party.name, old @last_party_id + 1, old @parties)
  }

  claim if fails { identical(self, old self) }
  claim if succeeds {
    result > old @last_party_id
      and identical(@parties, old @parties + [Party { ..party, id: result }])
  }

  claim identical(self, Book { ..old self, parties: @parties, last_party_id: @last_party_id })

  id = @last_party_id.checked_add(1) else refuse("This book has no numbers left for new parties.")
  numbered = Party { ..party, id }
  @check_name(numbered)
  @parties.push(numbered)
  @last_party_id = id
  id
}

// `seen` is the party as the clerk last saw it, so that a change from another tab isn't written
// over.
pub fn Book.change_party(edit self, seen: Party, changed: Party) {
  // A buyer that could be made a depot would be let off all of its rent.
  claim if is_sound(old self) {
    succeeds
      == ((old @parties).has(seen)
        and is_free_name(changed.name, seen.id, old @parties)
        and (changed.role == seen.role or not is_on_record(old self, seen.id)))
  }

  claim if fails { identical(self, old self) }
  claim identical(self, Book { ..old self, parties: @parties })
  claim if succeeds and is_sound(old self) {
    identical(@parties, (old @parties).map(it => if it.id == seen.id {
      Party { ..changed, id: it.id }
    } else {
      it
    }))
  }

  at = @position_of(seen)
  party = Party { ..changed, id: seen.id }
  if party.role != seen.role and @has_slips_of(party.id) {
    refuse("A party that's on a slip can't change its role.")
  }

  if party.role != seen.role and @has_invoice_or_payment(party.id) {
    refuse("A party with an invoice or a payment can't change its role.")
  }

  @check_name(party)
  @parties[at] = party
}

pub fn Book.remove_party(edit self, seen: Party) {
  claim succeeds == ((old @parties).has(seen) and not is_on_record(old self, seen.id))
  claim if fails { identical(self, old self) }
  claim if succeeds {
    identical(self, Book { ..old self, parties: (old @parties).filter(it => it.id != seen.id) })
  }

  _ = @position_of(seen)
  if @has_slips_of(seen.id) { refuse("A party that's on a slip can't be removed.") }
  if @has_invoice_or_payment(seen.id) {
    refuse("A party with an invoice or a payment can't be removed.")
  }

  @parties.retain(it => it.id != seen.id)
}

pub fn Book.has_slips_of(self, id: PartyId) -> Bool { @slips.any(slip => slip.names(id)) }

pub fn Book.has_invoice_or_payment(self, id: PartyId) -> Bool {
  @invoices.any(it => it.bill.party == id) or @payments.any(it => it.party == id)
}

spec fn is_on_record(book: Book, id: PartyId) -> Bool {
  (any slip in book.slips { slip.names(id) })
    or (any it in book.invoices { it.bill.party == id })
    or any it in book.payments { it.party == id }
}

fn Book.position_of(self, seen: Party) -> Size {
  @parties.find(seen) else refuse("{seen.name} has been changed meanwhile. Please open it again.")
}

fn Book.check_name(self, party: Party) {
  if unicode.trim(party.name).is_empty() { refuse("Give the party a name.") }
  if @party_named(party.name) is some(other) and other.id != party.id {
    refuse("{other.name} is already in the book.")
  }
}
