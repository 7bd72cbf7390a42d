// A party's rent, line by line, so that it can check every cent.
import csv
import fields
import time { Date }
import ./account { Account, Return, Way }
import ./equipment { Euros, Kind, PerKind, Terms }
import ./ledger { Ledger }
import ./lots { Day, Lot }
import ./postings { PartyId }

pub type Outcome = handed_on | lost | in_dispute | still_owed

Outcome is csv.Csv {
  handed_on as "handed on"
  in_dispute as "in dispute"
  still_owed as "still owed"
}

table outcome_of(way: Way) -> Outcome {
  :agreed   => :handed_on
  :disputed => :in_dispute
  :lost     => :lost
}

// Items that came on one slip, have had the same outcome, and have cost the same number of days.
pub data Charge {
  line: Int = 0,
  equipment: Text,
  count: Int,
  issued: Date,
  issue_slip: Int,
  returned: Date?,
  return_slip: Int?,
  days_charged: Int,
  rent: Euros,
  status: Outcome,
}

pub Charge is fields.Fields
Charge is csv.Csv

// The newest issues come first.
pub fn charges_of(
  party: PartyId,
  ledger: Ledger,
  terms: PerKind<Terms>,
  today: Day,
) -> List<Charge> {
  var charges = List<Charge>()
  for kind in Kind.all {
    charges.append(charges_for(ledger.of(kind).account(party), kind, terms.of(kind), today))
  }

  charges.sort_by(it => -it.issued.day_number())
  for at in 0..charges.size { charges[at].line = at + 1 }
  charges
}

fn charges_for(held: Account, kind: Kind, terms: Terms, today: Day) -> List<Charge> {
  taken = (held.gone + held.disputes).sorted_by(it => (it.day, it.slip))
  merged(
    taken.map(back => charge(back.lot, back, kind, terms, today))
      + held.lots.map(lot => charge(lot, none, kind, terms, today))
  )
}

// Charges that differ only in their counts, and so in their rent, share a line.
fn merged(charges: [Charge]) -> List<Charge> {
  var lines = Map<Charge, Charge>()
  for each in charges {
    blank = Charge { ..each, count: 0, rent: 0 }
    edit line = lines.get_or_insert(blank, blank)
    line.count += each.count
    line.rent += each.rent
  }

  lines.values()
}

fn charge(lot: Lot, back: read Return?, kind: Kind, terms: Terms, today: Day) -> Charge {
  days_charged = lot.days_charged(min(today, back?.day else today))
  Charge {
    equipment: kind.title,
    count: lot.count,
    issued: Date.from_day_number(lot.issued),
    issue_slip: lot.slip,
    returned: back.map(it => Date.from_day_number(it.day)),
    return_slip: back?.slip,
    days_charged,
    rent: Euros.units(terms.daily_rent.units * (lot.count * days_charged)),
    status: back.map(it => outcome_of(it.way)) else :still_owed,
  }
}

pub fn as_csv(charges: [Charge]) -> Text {
  var sheet = csv.Writer.for_people(',')
  sheet.write_header<Charge>()
  for each in charges {
    sheet.write_record(each) catch _ { panic("a charge fits its own header") }
  }

  // Excel needs this mark to read the file as UTF-8.
  "\u{feff}{sheet.take_text()}"
}
