// The book is all that's saved. Every change is checked against the whole of it, so the ledger can
// always be worked out. The changes are in book/, with a part for each subject.
import json { Json }
import time { Date }
import unicode
import ./billing { lines_for, owed_in }
import ./equipment { Amendment, Euros, Kind, PerKind, Terms, per_kind }
import ./invoices { Bill, Invoice, Month, cents_in, days_of, invoiced, month_before }
import ./ledger { Ledger }
import ./meaning { leaves_nobody_short }
import ./our_details { OurDetails }
import ./parties { Party }
import ./payments { Paid, Payment }
import ./postings { PartyId, only_if }
import ./schedule { DatedTerms, Schedule }
import ./slips { Slip }
import ./soundness {
  invoices_make_sense, is_billable, is_dated_by, is_for_closed_months, is_free_name, makes_sense,
  payments_make_sense, slips_and_parties_make_sense,
}
import ./standing { all_days_to }
import ./unpriced { UnpricedLoss, are_the_unpriced, unpriced_in }

part book/parties
part book/slips
part book/terms
part book/closing
part book/paying
part book/reading
part book/old_formats

pub type Kilometers = Int where 1 <= it <= 500, "Give a whole number from 1 to 500."

// Why the book won't take a change, in words for the clerk.
pub data Refusal { reason: Text }

pub const usual_terms = PerKind {
  trolleys: Terms { free_days: 3, daily_rent: 1.20 },
  shelves: Terms { free_days: 3, daily_rent: 0.15 },
  buckets: Terms { free_days: 7, daily_rent: 0.02 },
}

pub type Book {
  pub readonly parties: List<Party>,
  // A slip's number is its position, counted from 1. None is ever removed.
  pub readonly slips: List<Slip>,
  pub readonly terms: Schedule,
  // Invoices and payments are numbered in the same way.
  pub readonly invoices: List<Invoice> = [],
  pub readonly payments: List<Payment> = [],
  // The latest month that's been closed, whether or not it had any invoices.
  pub readonly closed_through: Month? = none,
  // Our details as they were when each month was closed. A month's invoices share that one copy,
  // since a copy on each would soon fill the browser's storage.
  pub readonly closed_with: Map<Month, OurDetails> = Map(),
  pub our_details: OurDetails = OurDetails {},
  pub nearby_km: Kilometers = 15,
  pub is_sample: Bool = false,
  last_party_id: u32 = 0,
}
  // This isn't a plain claim on the type, since that would make the whole ledger a part of the
  // saved format, to be vouched for after each edit. So whatever makes a book claims that it's
  // sound.
  claim every method {
    if slips_and_parties_make_sense(old @slips, old @parties, old @last_party_id) {
      slips_and_parties_make_sense(@slips, @parties, @last_party_id)
    }
  }
  claim every method {
    if slips_and_parties_make_sense(old @slips, old @parties, old @last_party_id)
        and invoices_make_sense(old @invoices, old @closed_through, old @parties)
        and payments_make_sense(old @payments, old @parties) {
      invoices_make_sense(@invoices, @closed_through, @parties)
        and payments_make_sense(@payments, @parties)
    }
  }
  // An invoice that's been issued never changes.
  claim every method {
    every at, it in old @invoices { at < @invoices.size and identical(@invoices[at], it) }
  }
  // Nor do the details that it was issued with.
  claim every method {
    every it in old @invoices {
      not is_for_closed_months(it, old @closed_through)
        or @closed_with.get(it.month) == (old @closed_with).get(it.month)
    }
  }
  // A payment is never deleted, and all that can happen to it is that it's voided.
  claim every method {
    every at, it in old @payments {
      at < @payments.size
        and (@payments[at] == it or @payments[at] == Payment { ..it, is_void: true })
    }
  }
  // No month is ever reopened, and the terms of its days and of all earlier ones stay as they were.
  claim every method {
    if old @closed_through is some(month) {
      (@closed_through is some(now) and now >= month)
        and schedule.agree_before(days_of(month).through + 1, old @terms, @terms)
    }
  }

pub spec fn is_sound(book: Book) -> Bool {
  slips_and_parties_make_sense(book.slips, book.parties, book.last_party_id)
    and invoices_make_sense(book.invoices, book.closed_through, book.parties)
    and payments_make_sense(book.payments, book.parties)
}

pub fn Book.new() -> Book {
  claim is_sound(result)

  Book { parties: [], slips: [], terms: Schedule(usual_terms) }
}

pub fn Book.party(self, id: PartyId) -> read Party? { @parties.first_where(it => it.id == id) }

pub fn Book.party_named(self, name: Str) -> read Party? {
  wanted = unicode.name_key(name)
  @parties.first_where(it => unicode.name_key(it.name) == wanted)
}

pub fn Book.name_of(self, id: PartyId) -> Text { @party(id)?.name else "Someone unknown" }

pub fn Book.slip(self, number: Int) -> read Slip? {
  if 1 <= number <= @slips.size { @slips[number - 1] } else { none }
}

pub fn Book.invoice(self, number: Int) -> read Invoice? {
  if 1 <= number <= @invoices.size { @invoices[number - 1] } else { none }
}

// A month that was closed before there were details has none.
pub fn Book.details_on(self, invoice: Invoice) -> OurDetails {
  @closed_with.get(invoice.month) else OurDetails {}
}

pub fn Book.ledger(self) -> Ledger {
  claim ledger.follows(result, @slips, @terms)

  ledger.work_out(@slips, @terms) catch _ { impossible_shortfall(self) }
}

// No sound book gets here, whatever its terms have been changed to.
fn impossible_shortfall(book: Book) -> never {
  proved require not is_sound(book)

  panic("a book only takes slips that leave nobody short")
}

fn refuse(reason: Str) -> never { fail Refusal { reason } }
