// How a saved book or a backup is read, and checked.
part of book

// Reads a saved book or a backup, which has to keep every rule that a change does.
pub fn read_book(text: Str) -> Book {
  claim succeeds == (json.try_decode<Book>(text) is some(found) and is_sound(found))
  claim if succeeds { is_sound(result) and json.try_decode<Book>(text) == result }

  book = json.try_decode<Book>(text) else refuse("It isn't a backup of a return book.")
  if Set.of(book.parties.map(it => it.id)).size < book.parties.size
      or book.parties.any(it => it.id > book.last_party_id) {
    refuse("Its parties are wrongly numbered.")
  }

  for at, slip in book.slips {
    if slip.number != at + 1 { refuse("Its slips are wrongly numbered.") }
    book.check_slip(slip)
  }

  if book.parties.any(it => unicode.trim(it.name).is_empty()) {
    refuse("One of its parties has no name.")
  }

  if Set.of(book.parties.map(it => unicode.name_key(it.name))).size < book.parties.size {
    refuse("Two of its parties have the same name.")
  }

  book.check_invoices()
  book.check_payments()
  book.check_nobody_short(book.slips, none)
  book
}

fn Book.check_invoices(self) {
  claim succeeds == invoices_make_sense(@invoices, @closed_through, @parties)

  for at, invoice in @invoices {
    if invoice.number != at + 1 { refuse("Its invoices are wrongly numbered.") }
    if not @can_bill(invoice.bill.party) {
      refuse("One of its invoices isn't for a grower or a buyer.")
    }

    is_closed = @closed_through is some(last) and invoice.month <= last
    if not is_closed or invoice.bill.lines.any(it => it.month(invoice.month) > invoice.month) {
      refuse("One of its invoices is for a month that wasn't closed.")
    }
  }
}

fn Book.check_payments(self) {
  claim succeeds == payments_make_sense(@payments, @parties)

  for at, payment in @payments {
    if payment.number != at + 1 { refuse("Its payments are wrongly numbered.") }
    if not @can_bill(payment.party) {
      refuse("One of its payments isn't from a grower or a buyer.")
    }

    if payment.date.year < 2000 { refuse("A payment can't be dated before 2000.") }
  }
}

fn Book.can_bill(self, id: PartyId) -> Bool {
  claim result == is_billable(@parties, id)

  @parties.any(it => it.id == id and it.role.pays_rent)
}
