// A party's rent, line by line, so that it can check every cent.
import csv
import fields
import time { Date }
import ./account { Return }
import ./equipment { Euros, Kind, PerKind, Terms }
import ./ledger { Ledger }
import ./lots { Day, Lot }
import ./postings { PartyId }

// Items that came on one slip, and either went on one slip or are still owed.
pub data Charge {
  line: Int = 0,
  equipment: Text,
  count: Int,
  issued: Date,
  issue_slip: Int,
  returned: Date?,
  return_slip: Int?,
  days_charged: Int,
  rent: Euros,
}

pub Charge is fields.Fields
Charge is csv.Csv

// The newest issues come first.
pub fn charges_of(
  party: PartyId,
  ledger: Ledger,
  terms: PerKind<Terms>,
  today: Day,
) -> List<Charge> {
  var charges = List<Charge>()
  for kind in Kind.all {
    held = ledger.of(kind).account(party)
    for back in held.returns {
      charges.push(charge(back.lot, back, kind, terms.of(kind), today))
    }

    for lot in held.lots { charges.push(charge(lot, none, kind, terms.of(kind), today)) }
  }

  charges.sort_by(it => -it.issued.day_number())
  for at in 0..charges.size { charges[at].line = at + 1 }
  charges
}

fn charge(lot: Lot, back: Return?, kind: Kind, terms: Terms, today: Day) -> Charge {
  item_days = lot.rent_days(lot.issued, min(today, back?.day else today))
  Charge {
    equipment: kind.title,
    count: lot.count,
    issued: Date.from_day_number(lot.issued),
    issue_slip: lot.slip,
    returned: back.map(it => Date.from_day_number(it.day)),
    return_slip: back?.slip,
    days_charged: item_days / lot.count,
    rent: Euros.units(terms.daily_rent.units * item_days),
  }
}

pub fn as_csv(charges: [Charge]) -> Text {
  var sheet = csv.Writer.for_people(',')
  sheet.write_header<Charge>()
  for each in charges {
    sheet.write_record(each) catch _ { panic("a charge fits its own header") }
  }

  // Excel needs this mark to read the file as UTF-8.
  "\u{feff}{sheet.take_text()}"
}
