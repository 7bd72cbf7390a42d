// What has been paid, and which invoices that leaves unpaid.
import fields
import json { Json }
import time { Date }
import ./equipment { Euros }
import ./invoices { Invoice, cents_in, invoiced }
import ./postings { PartyId, only_if }

// The upper limit keeps the sum of any payments from overflowing.
pub type Paid = Euros where 0 < it <= 1_000_000_000

pub data Payment is Json {
  key number: Int,
  party: PartyId,
  date: Date,
  amount: Paid,
  // A void payment stays in the book, and counts for nothing.
  is_void: Bool = false,
}

pub Payment is fields.Fields

spec fn paid_by(party: PartyId, payments: [Payment]) -> Int {
  payments.sum(it => only_if(it.party == party and not it.is_void, it.amount.units))
}

fn total_paid(party: PartyId, payments: [Payment]) -> Euros {
  claim result.units == paid_by(party, payments)

  Euros.units(
    payments.filter(it => it.party == party and not it.is_void).sum(it => it.amount.units)
  )
}

// This is negative for a party that's in credit.
pub fn balance_of(party: PartyId, invoices: [Invoice], payments: [Payment]) -> Euros {
  claim result.units == invoiced(invoices, party) - paid_by(party, payments)

  invoices.filter(it => it.bill.party == party).sum(it => it.total()) - total_paid(party, payments)
}

pub data Outstanding { invoice: Invoice, unpaid: Euros }

// Each of a party's invoices, oldest first, with what its payments and credit notes leave unpaid.
pub fn outstanding(party: PartyId, invoices: [Invoice], payments: [Payment]) -> List<Outstanding> {
  claim result.map(it => it.invoice) == invoices.filter(it => it.bill.party == party)
  claim every it in result {
    0 <= it.unpaid.units <= max(0, cents_in(it.invoice.bill.lines))
  }

  // The party is asked for its balance, and no more.
  claim result.sum(it => it.unpaid.units)
    == max(0, invoiced(invoices, party) - paid_by(party, payments))

  // Nothing goes to an invoice while an older one has anything unpaid.
  claim every later in 0..result.size {
    every earlier in 0..later {
      result[earlier].unpaid == 0
        or result[later].unpaid.units == max(0, cents_in(result[later].invoice.bill.lines))
    }
  }

  own = invoices.filter(it => it.bill.party == party)
  var credit = total_paid(party, payments) + own.sum(it => max(0, -it.total()))
  var found = List<Outstanding>()
  spec to_share = credit.units
  prove own.sum(it => max(0, cents_in(it.bill.lines))) - to_share
    == invoiced(invoices, party) - paid_by(party, payments)
  for at, invoice in own {
    invariant found.map(it => it.invoice) == own[..at]
    invariant credit >= 0
      and found.sum(it => it.unpaid.units) - credit.units
        == own[..at].sum(it => max(0, cents_in(it.bill.lines))) - to_share
    invariant every it in found {
      0 <= it.unpaid.units <= max(0, cents_in(it.invoice.bill.lines))
    }

    invariant credit == 0 or every it in found { it.unpaid == 0 }
    invariant credit == 0 or found.sum(it => it.unpaid.units) == 0
    invariant every later in 0..found.size {
      every earlier in 0..later {
        found[earlier].unpaid == 0
          or found[later].unpaid.units == max(0, cents_in(found[later].invoice.bill.lines))
      }
    }

    due = max(0, invoice.total())
    covered = min(credit, due)
    credit -= covered
    found.push(Outstanding { invoice, unpaid: due - covered })
  }

  found
}
