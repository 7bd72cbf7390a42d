// The rules that a kept book never breaks. None of this runs: the book's checks are proved against
// it.
import time { Date }
import unicode
import ./equipment { Kind }
import ./invoices { Invoice, Month }
import ./meaning
import ./parties { Party }
import ./payments { Payment }
import ./postings { PartyId }
import ./slips { Slip }

pub spec fn slips_and_parties_make_sense(
  slips: [Slip],
  parties: [Party],
  last_party_id: Int,
) -> Bool {
  meaning.leaves_nobody_short(slips)
    and (every at, slip in slips { slip.number == at + 1 and makes_sense(slip, parties) })
    and parties.all_distinct(it => it.id)
    and parties.all_distinct(it => unicode.name_key(it.name))
    and every it in parties {
      it.id <= last_party_id and not unicode.trim(it.name).is_empty()
    }
}

// Invoices are numbered without gaps, and are for growers and buyers, and for closed months.
pub spec fn invoices_make_sense(
  invoices: [Invoice],
  closed_through: Month?,
  parties: [Party],
) -> Bool {
  every at, it in invoices {
    it.number == at + 1
      and is_billable(parties, it.bill.party)
      and is_for_closed_months(it, closed_through)
  }
}

pub spec fn is_for_closed_months(invoice: Invoice, closed_through: Month?) -> Bool {
  last = closed_through else return false
  invoice.month <= last
    and every line in invoice.bill.lines { line.month(invoice.month) <= invoice.month }
}

pub spec fn payments_make_sense(payments: [Payment], parties: [Party]) -> Bool {
  every at, it in payments {
    it.number == at + 1 and is_billable(parties, it.party) and it.date.year >= 2000
  }
}

pub spec fn is_billable(parties: [Party], id: PartyId) -> Bool {
  any it in parties { it.id == id and it.role != :depot }
}

pub spec fn makes_sense(slip: Slip, parties: [Party]) -> Bool {
  has_its_parties = match slip.movement {
    :handover(from, to) => from != to and is_among(parties, from) and is_among(parties, to)
    :purchase(to) => any it in parties { it.id == to and it.role == :depot }
    :loss(from) => is_among(parties, from)
  }

  has_its_parties
    and slip.date.year >= 2000
    and (any kind: Kind { slip.lines.of(kind).count > 0 })
    and (slip.movement is :handover(_, _) or every kind: Kind { slip.lines.of(kind).disputed == 0 })
    and (slip.settled_on else slip.date) >= slip.date
}

// The name isn't blank, and nobody has it but the party that's being given it.
pub spec fn is_free_name(name: Str, id: PartyId, parties: [Party]) -> Bool {
  not unicode.trim(name).is_empty() and every it in parties {
    it.id == id or unicode.name_key(it.name) != unicode.name_key(name)
  }
}

pub spec fn is_among(parties: [Party], id: PartyId) -> Bool {
  any it in parties { it.id == id }
}

pub spec fn is_dated_by(slip: Slip, today: Date) -> Bool {
  slip.date <= today and (slip.settled_on else today) <= today
}
