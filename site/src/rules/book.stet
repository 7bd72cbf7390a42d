// The book is all that's saved. Every change is checked against the whole of it, so the ledger can
// always be worked out.
import json { Json }
import time { Date }
import unicode
import ./billing { lines_for, owed_in }
import ./equipment { Amendment, Euros, Kind, PerKind, Terms, per_kind }
import ./invoices { Bill, Invoice, Month, cents_in, days_of, invoiced, month_before }
import ./ledger { Ledger }
import ./meaning { balances }
import ./our_details { OurDetails }
import ./parties { Party }
import ./payments { Paid, Payment }
import ./postings { PartyId, only_if }
import ./schedule { DatedTerms, Schedule }
import ./slips { Slip }
import ./soundness {
  are_in_order, is_billable, is_dated_by, is_for_closed_months, is_free_name, keep_the_rules,
  makes_sense, payments_make_sense,
}
import ./standing { all_days_to }
import ./unpriced { UnpricedLoss, are_the_unpriced, unpriced_in }

part closing
part paying

pub type Kilometers = Int where 1 <= it <= 500, "Give a whole number from 1 to 500."

// Why the book won't take a change, in words for the clerk.
pub data Refusal { reason: Text }

pub const usual_terms = PerKind {
  trolleys: Terms { free_days: 3, daily_rent: 1.20 },
  shelves: Terms { free_days: 3, daily_rent: 0.15 },
  buckets: Terms { free_days: 7, daily_rent: 0.02 },
}

pub type Book {
  pub readonly parties: List<Party>,
  // A slip's number is its position, counted from 1. None is ever removed.
  pub readonly slips: List<Slip>,
  pub readonly terms: Schedule,
  // Invoices and payments are numbered in the same way.
  pub readonly invoices: List<Invoice> = [],
  pub readonly payments: List<Payment> = [],
  // The latest month that's been closed, whether or not it had any invoices.
  pub readonly closed_through: Month? = none,
  // Our details as they were when each month was closed. A month's invoices share that one copy,
  // since a copy on each would soon fill the browser's storage.
  pub readonly closed_with: Map<Month, OurDetails> = Map(),
  pub our_details: OurDetails = OurDetails {},
  pub nearby_km: Kilometers = 15,
  pub is_sample: Bool = false,
  last_party_id: u32 = 0,
}
  // This isn't a plain claim on the type, since that would make the whole ledger a part of the
  // saved format, to be vouched for after each edit. So whatever makes a book claims that it's
  // sound.
  claim every method {
    if keep_the_rules(old @slips, old @parties, old @last_party_id) {
      keep_the_rules(@slips, @parties, @last_party_id)
    }
  }
  claim every method {
    if keep_the_rules(old @slips, old @parties, old @last_party_id)
        and are_in_order(old @invoices, old @closed_through, old @parties)
        and payments_make_sense(old @payments, old @parties) {
      are_in_order(@invoices, @closed_through, @parties)
        and payments_make_sense(@payments, @parties)
    }
  }
  // An invoice that's been issued never changes.
  claim every method {
    every at, it in old @invoices { at < @invoices.size and identical(@invoices[at], it) }
  }
  // Nor do the details that it was issued with.
  claim every method {
    every it in old @invoices {
      not is_for_closed_months(it, old @closed_through)
        or @closed_with.get(it.month) == (old @closed_with).get(it.month)
    }
  }
  // A payment is never deleted, and all that can happen to it is that it's voided.
  claim every method {
    every at, it in old @payments {
      at < @payments.size
        and (@payments[at] == it or @payments[at] == Payment { ..it, is_void: true })
    }
  }
  // No month is ever reopened, and the terms of its days and of all earlier ones stay as they were.
  claim every method {
    if old @closed_through is some(month) {
      (@closed_through is some(now) and now >= month)
        and schedule.agree_before(days_of(month).through + 1, old @terms, @terms)
    }
  }

// A page from before there were details would drop them from every invoice as it saved. The version
// keeps it from reading this book.
pub Book is Json {
  is_saved = true
  version = 3

  fn upgrade(take old: BookV2) -> Book {
    Book {
      parties: old.parties,
      slips: old.slips,
      terms: old.terms,
      invoices: old.invoices,
      payments: old.payments,
      closed_through: old.closed_through,
      nearby_km: old.nearby_km,
      is_sample: old.is_sample,
      last_party_id: old.last_party_id,
    }
  }
}

// Whether a saved book is in this page's format. Its version comes first, so a large one needn't be
// read to tell.
pub fn is_up_to_date(saved: Str) -> Bool { saved.starts_with("\{\"stet_version\":{Book.version},") }

// A book as it was saved before it had our details.
data BookV2 {
  parties: List<Party>,
  slips: List<Slip>,
  terms: Schedule,
  invoices: List<Invoice> = [],
  payments: List<Payment> = [],
  closed_through: Month? = none,
  nearby_km: Kilometers = 15,
  is_sample: Bool = false,
  last_party_id: u32 = 0,
}

pub BookV2 is Json {
  version = 2

  fn upgrade(take old: BookV1) -> BookV2 {
    BookV2 {
      parties: old.parties,
      slips: old.slips,
      terms: Schedule(old.terms),
      nearby_km: old.nearby_km,
      is_sample: old.is_sample,
      last_party_id: old.last_party_id,
    }
  }
}

// A book as it was saved before terms had dates.
data BookV1 {
  parties: List<Party>,
  slips: List<Slip>,
  terms: PerKind<Terms> = usual_terms,
  nearby_km: Kilometers = 15,
  is_sample: Bool = false,
  last_party_id: u32 = 0,
}

pub BookV1 is Json

pub spec fn is_sound(book: Book) -> Bool {
  keep_the_rules(book.slips, book.parties, book.last_party_id)
    and are_in_order(book.invoices, book.closed_through, book.parties)
    and payments_make_sense(book.payments, book.parties)
}

pub fn Book.new() -> Book {
  claim is_sound(result)

  Book { parties: [], slips: [], terms: Schedule(usual_terms) }
}

pub fn Book.party(self, id: PartyId) -> read Party? { @parties.first_where(it => it.id == id) }

pub fn Book.party_named(self, name: Str) -> read Party? {
  wanted = unicode.name_key(name)
  @parties.first_where(it => unicode.name_key(it.name) == wanted)
}

pub fn Book.name_of(self, id: PartyId) -> Text { @party(id)?.name else "Someone unknown" }

pub fn Book.slip(self, number: Int) -> read Slip? {
  if 1 <= number <= @slips.size { @slips[number - 1] } else { none }
}

pub fn Book.invoice(self, number: Int) -> read Invoice? {
  if 1 <= number <= @invoices.size { @invoices[number - 1] } else { none }
}

// A month that was closed before there were details has none.
pub fn Book.details_on(self, invoice: Invoice) -> OurDetails {
  @closed_with.get(invoice.month) else OurDetails {}
}

pub fn Book.has_slips_of(self, id: PartyId) -> Bool { @slips.any(slip => slip.names(id)) }

pub fn Book.has_invoice_or_payment(self, id: PartyId) -> Bool {
  @invoices.any(it => it.bill.party == id) or @payments.any(it => it.party == id)
}

spec fn is_on_record(book: Book, id: PartyId) -> Bool {
  (any slip in book.slips { slip.names(id) })
    or (any it in book.invoices { it.bill.party == id })
    or any it in book.payments { it.party == id }
}

pub fn Book.ledger(self) -> Ledger {
  claim ledger.follows(result, @slips, @terms)

  ledger.work_out(@slips, @terms) catch _ { unbalanced(self) }
}

// No sound book gets here, whatever its terms have been changed to.
fn unbalanced(book: Book) -> never {
  proved require not is_sound(book)

  panic("a book only takes slips that balance")
}

// Gives the party an id that nobody has had before.
pub fn Book.add_party(edit self, party: Party) -> PartyId {
  claim if is_sound(old self) and old @last_party_id < u32.max_value() {
    succeeds == is_free_name(party.name, old @last_party_id + 1, old @parties)
  }

  claim if fails { identical(self, old self) }
  claim if succeeds {
    result > old @last_party_id
      and identical(@parties, old @parties + [Party { ..party, id: result }])
  }

  claim identical(self, Book { ..old self, parties: @parties, last_party_id: @last_party_id })

  id = @last_party_id.checked_add(1) else refuse("This book has no numbers left for new parties.")
  numbered = Party { ..party, id }
  @check_name(numbered)
  @parties.push(numbered)
  @last_party_id = id
  id
}

// `seen` is the party as the clerk last saw it, so that a change from another tab isn't written
// over.
pub fn Book.change_party(edit self, seen: Party, changed: Party) {
  // A buyer that could be made a depot would be let off all of its rent.
  claim if is_sound(old self) {
    succeeds
      == ((old @parties).has(seen)
        and is_free_name(changed.name, seen.id, old @parties)
        and (changed.role == seen.role or not is_on_record(old self, seen.id)))
  }

  claim if fails { identical(self, old self) }
  claim identical(self, Book { ..old self, parties: @parties })
  claim if succeeds and is_sound(old self) {
    identical(@parties, (old @parties).map(it => if it.id == seen.id {
      Party { ..changed, id: it.id }
    } else {
      it
    }))
  }

  at = @position_of(seen)
  party = Party { ..changed, id: seen.id }
  if party.role != seen.role and @has_slips_of(party.id) {
    refuse("A party that's on a slip can't change its role.")
  }

  if party.role != seen.role and @has_invoice_or_payment(party.id) {
    refuse("A party with an invoice or a payment can't change its role.")
  }

  @check_name(party)
  @parties[at] = party
}

pub fn Book.remove_party(edit self, seen: Party) {
  claim succeeds == ((old @parties).has(seen) and not is_on_record(old self, seen.id))
  claim if fails { identical(self, old self) }
  claim if succeeds {
    identical(self, Book { ..old self, parties: (old @parties).filter(it => it.id != seen.id) })
  }

  _ = @position_of(seen)
  if @has_slips_of(seen.id) { refuse("A party that's on a slip can't be removed.") }
  if @has_invoice_or_payment(seen.id) {
    refuse("A party with an invoice or a payment can't be removed.")
  }

  @parties.retain(it => it.id != seen.id)
}

// Gives the slip the next number.
pub fn Book.add_slip(edit self, slip: Slip, today: Date) -> Int {
  spec wanted = old @slips + [Slip { ..slip, number: (old @slips).size + 1 }]
  claim if is_sound(old self) {
    succeeds == (makes_sense(slip, old @parties) and is_dated_by(slip, today) and balances(wanted))
  }

  claim identical(self, Book { ..old self, slips: @slips })
  claim if fails { identical(self, old self) }
  claim if succeeds {
    identical(@slips, old @slips + [Slip { ..slip, number: result }])
  }

  numbered = Slip { ..slip, number: @slips.size + 1 }
  check_not_after(numbered, today)
  @check_slip(numbered)
  @check_balance(@slips + [numbered], numbered.number)
  @slips.push(numbered)
  @slips.size
}

// Corrects, settles or voids a slip. `seen` is the slip as the clerk last saw it, so that a change
// from another tab isn't written over.
pub fn Book.replace_slip(edit self, seen: Slip, changed: Slip, today: Date) {
  spec wanted = (old @slips).map(it => if it.number == seen.number {
    Slip { ..changed, number: it.number }
  } else {
    it
  })

  claim if is_sound(old self) {
    succeeds
      == ((old @slips).has(seen)
        and makes_sense(changed, old @parties)
        and (changed.is_void or is_dated_by(changed, today))
        and balances(wanted))
  }

  claim identical(self, Book { ..old self, slips: @slips })
  claim if fails { identical(self, old self) }
  claim if succeeds and is_sound(old self) { identical(@slips, wanted) }

  if @slip(seen.number) != seen {
    refuse("Slip {seen.number} has been changed meanwhile. Please open it again.")
  }

  numbered = Slip { ..changed, number: seen.number }
  if not numbered.is_void { check_not_after(numbered, today) }
  @check_slip(numbered)
  var tried = copy @slips
  tried[seen.number - 1] = numbered
  @check_balance(tried, seen.number)
  @slips = tried
}

// The terms take the place of any that start on the same date.
pub fn Book.save_terms(edit self, terms: DatedTerms) {
  claim succeeds
    == (terms.first_day() >= schedule.first_start.day_number()
      and starts_after(terms.start, old @closed_through))
  claim identical(self, Book { ..old self, terms: @terms })
  claim if fails { identical(self, old self) }
  claim if succeeds {
    every it: DatedTerms {
      @terms.sets.has(it)
        == (it == terms or ((old @terms).sets.has(it) and it.start != terms.start))
    }
  }

  if terms.first_day() < schedule.first_start.day_number() {
    refuse("Terms can't start before 2000.")
  }

  @check_open(terms)
  @terms.put(terms)
}

// The other figures come from the book and not from the form, which may have missed another tab's
// change.
pub fn Book.amend_terms(edit self, start: Date, typed: PerKind<Amendment>) {
  // On their starting date, new terms change only the figures that the clerk typed.
  claim if succeeds {
    every kind: Kind {
      was = (old @terms).on(start.day_number(), kind)
      now = @terms.on(start.day_number(), kind)
      now.free_days == (typed.of(kind).free_days else was.free_days)
        and now.daily_rent == (typed.of(kind).daily_rent else was.daily_rent)
        and now.loss_price == (typed.of(kind).loss_price else was.loss_price)
    }
  }

  claim every it in (old @terms).sets { it.start == start or @terms.sets.has(it) }
  claim succeeds
    == (start.day_number() >= schedule.first_start.day_number()
      and starts_after(start, old @closed_through))
  claim identical(self, Book { ..old self, terms: @terms })

  kinds = per_kind(kind => @terms.on(start.day_number(), kind).amended(typed.of(kind)))
  @save_terms(DatedTerms { start, kinds })
}

// `seen` is the terms as the clerk last saw them.
pub fn Book.remove_terms(edit self, seen: DatedTerms) {
  claim succeeds
    == ((old @terms).sets.has(seen)
      and seen.start != schedule.first_start
      and starts_after(seen.start, old @closed_through))
  claim identical(self, Book { ..old self, terms: @terms })
  claim if fails { identical(self, old self) }
  claim if succeeds {
    every it: DatedTerms {
      @terms.sets.has(it) == ((old @terms).sets.has(it) and it != seen)
    }
  }

  at = @terms.sets.find(seen) else refuse("Those terms have been changed meanwhile.")
  if at == 0 { refuse("The first terms can't be removed.") }
  @check_open(seen)
  @terms.remove(at)
}

// Reads a saved book or a backup, which has to keep every rule that a change does.
pub fn read_book(text: Str) -> Book {
  claim succeeds == (json.try_decode<Book>(text) is some(found) and is_sound(found))
  claim if succeeds { is_sound(result) and json.try_decode<Book>(text) == result }

  book = json.try_decode<Book>(text) else refuse("It isn't a backup of a return book.")
  if Set.of(book.parties.map(it => it.id)).size < book.parties.size
      or book.parties.any(it => it.id > book.last_party_id) {
    refuse("Its parties are wrongly numbered.")
  }

  for at, slip in book.slips {
    if slip.number != at + 1 { refuse("Its slips are wrongly numbered.") }
    book.check_slip(slip)
  }

  if book.parties.any(it => unicode.trim(it.name).is_empty()) {
    refuse("One of its parties has no name.")
  }

  if Set.of(book.parties.map(it => unicode.name_key(it.name))).size < book.parties.size {
    refuse("Two of its parties have the same name.")
  }

  book.check_invoices()
  book.check_payments()
  book.check_balance(book.slips, none)
  book
}

fn refuse(reason: Str) -> never { fail Refusal { reason } }

fn Book.position_of(self, seen: Party) -> Size {
  @parties.find(seen) else refuse("{seen.name} has been changed meanwhile. Please open it again.")
}

fn Book.check_name(self, party: Party) {
  if unicode.trim(party.name).is_empty() { refuse("Give the party a name.") }
  if @party_named(party.name) is some(other) and other.id != party.id {
    refuse("{other.name} is already in the book.")
  }
}

fn check_not_after(slip: Slip, today: Date) {
  claim succeeds == is_dated_by(slip, today)

  if slip.date > today { refuse("A slip can't be dated after today.") }
  if slip.settled_on is some(date) and date > today {
    refuse("A settlement can't be dated after today.")
  }
}

fn Book.check_slip(self, slip: Slip) {
  claim if @parties.all_distinct(it => it.id) { succeeds == makes_sense(slip, @parties) }

  for id in [slip.movement.sender(), slip.movement.receiver()] {
    if id is some(named) and @party(named) is none {
      refuse("A party on the slip isn't in the book.")
    }
  }

  match slip.movement {
    :handover(from, to) => if from == to { refuse("A handover needs two different parties.") }
    :purchase(to) => if @party(to)?.role != :depot { refuse("New equipment goes to a depot.") }
    :loss(_) => {}
  }

  if slip.date.year < 2000 { refuse("A slip can't be dated before 2000.") }
  if Kind.all.all(kind => slip.lines.of(kind).count == 0) { refuse("Give at least one quantity.") }
  if slip.has_dispute() and slip.movement is not :handover(_, _) {
    refuse("Only a handover can be disputed.")
  }

  if slip.settled_on is some(date) and date < slip.date {
    refuse("A dispute can't be settled before the date of its slip.")
  }
}

// A change to one slip may leave a party short on another, which the refusal then names.
fn Book.check_balance(self, tried: [Slip], changed: Int?) {
  claim succeeds == balances(tried)

  _ = ledger.work_out(tried, @terms) catch short {
    name = @name_of(short.party)
    held = short.held.with_noun("undisputed {short.kind.one}", "undisputed {short.kind.many}")
    if short.slip == changed {
      refuse("{name} had {held} at that point, and this slip takes {short.wanted}.")
    }

    refuse("That would leave {name} with {held} for slip {short.slip}, which takes {short.wanted}.")
  }
}
