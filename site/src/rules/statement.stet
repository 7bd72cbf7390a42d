// A party's rent, line by line, so that it can check every cent.
import csv
import time { Date }
import ./account {
  Account, Return, Way, agreed_in, charged_day_by_day, disputed_in, item_days, received_in,
  whole_rent,
}
import ./equipment { Euros, Kind }
import ./ledger { Ledger }
import ./lots { Day, Lot, days_in, earlier_rent, total }
import ./postings { PartyId, only_if }
import ./schedule { Schedule, Stretch }
import ./standing { all_days_to, rent_day_by_day }

part lemmas/statement

pub type Outcome = handed_on | lost | in_dispute | still_owed

Outcome is csv.Csv {
  handed_on as "handed on"
  in_dispute as "in dispute"
  still_owed as "still owed"
}

table outcome_of(way: Way) -> Outcome {
  :agreed   => :handed_on
  :disputed => :in_dispute
  :lost     => :lost
}

// Items that came on one slip, have had the same outcome, and have cost the same number of days.
pub data Charge {
  line: Int = 0,
  equipment: Text,
  count: Int,
  issued: Date,
  issue_slip: Int,
  returned: Date?,
  return_slip: Int?,
  days_charged: Int,
  rent: Euros,
  status: Outcome,
}

pub Charge is csv.Csv

pub fn charges_of(party: PartyId, ledger: Ledger, terms: Schedule, today: Day) -> List<Charge> {
  claim every kind: Kind {
    counts_each_once(result, ledger.of(kind).account(party), kind)
  }

  claim rent_on(result)
    == Kind.all.sum(kind => rent_to_date(ledger.of(kind).account(party), terms, kind, today))

  trolleys = charges_for(ledger.trolleys.account(party), :trolley, terms, today)
  shelves = charges_for(ledger.shelves.account(party), :shelf, terms, today)
  buckets = charges_for(ledger.buckets.account(party), :bucket, terms, today)
  charges = trolleys + shelves + buckets

  // No kind's lines add anything to the counts of another.
  prove counts_each_once(charges, ledger.trolleys.account(party), :trolley)
  prove counts_each_once(charges, ledger.shelves.account(party), :shelf)
  prove counts_each_once(charges, ledger.buckets.account(party), :bucket)
  numbered(charges)
}

// The newest issues come first.
fn numbered(take charges: List<Charge>) -> List<Charge> {
  claim has_the_same_totals(result, old charges)

  charges.sort_by(it => -it.issued.day_number())
  for at in 0..charges.size {
    invariant has_the_same_totals(charges, old charges)

    charges[at].line = at + 1
  }

  charges
}

// A kind's lines count all that the party received, and tell what it owes from what's in dispute.
spec fn counts_each_once(charges: [Charge], held: Account, kind: Kind) -> Bool {
  count_in(charges, kind) == received_in(held)
    and count_of(charges, kind, :still_owed) == agreed_in(held)
    and count_of(charges, kind, :in_dispute) == disputed_in(held)
}

spec fn count_in(charges: [Charge], kind: Kind) -> Int {
  charges.sum(it => only_if(it.equipment == kind.title, it.count))
}

spec fn count_of(charges: [Charge], kind: Kind, status: Outcome) -> Int {
  charges.sum(it => only_if(it.equipment == kind.title and it.status == status, it.count))
}

spec fn is_all_of(charges: [Charge], kind: Kind) -> Bool {
  every other: Kind {
    other == kind
      or (count_in(charges, other) == 0
        and count_of(charges, other, :still_owed) == 0
        and count_of(charges, other, :in_dispute) == 0)
  }
}

spec fn rent_on(charges: [Charge]) -> Int { charges.sum(it => it.rent.units) }

spec fn has_the_same_totals(these: [Charge], those: [Charge]) -> Bool {
  rent_on(these) == rent_on(those) and every kind: Kind {
    count_in(these, kind) == count_in(those, kind)
      and count_of(these, kind, :still_owed) == count_of(those, kind, :still_owed)
      and count_of(these, kind, :in_dispute) == count_of(those, kind, :in_dispute)
  }
}

// This is what `standing.rent_for` is proved to charge a grower or a buyer, in cents.
spec fn rent_to_date(held: Account, terms: Schedule, kind: Kind, today: Day) -> Int {
  rent_day_by_day(held, terms, kind, all_days_to(today).after, today)
}

fn charges_for(held: Account, kind: Kind, terms: Schedule, today: Day) -> List<Charge> {
  claim counts_each_once(result, held, kind) and is_all_of(result, kind)
  claim rent_on(result) == rent_to_date(held, terms, kind, today)

  stretches = terms.stretches(kind, all_days_to(today).after, today)
  taken = (held.gone + held.disputes).sorted_by(it => (it.day, it.slip))
  charges = taken_charges(taken, kind, stretches) + owed_charges(held.lots, kind, stretches)

  // Of what was taken, just the disputes are marked as disputed.
  proof sum_same(held.gone, it => only_if(it.way == :disputed, it.lot.count), _ => 0)
  proof sum_same(
    held.disputes,
    it => only_if(it.way == :disputed, it.lot.count),
    it => it.lot.count,
  )
  prove counts_each_once(charges, held, kind)

  // The rent that the items carry is the account's own, which is the same when counted day by day.
  proof items_add_up(held, taken, stretches)
  proof standing.stretches_add_up(held, stretches, terms, kind, 0, today)
  merged(charges)
}

fn taken_charges(taken: [Return], kind: Kind, stretches: [Stretch]) -> List<Charge> {
  claim is_all_of(result, kind) and count_in(result, kind) == taken.sum(it => it.lot.count)
  claim count_of(result, kind, :still_owed) == 0
  claim count_of(result, kind, :in_dispute)
    == taken.sum(it => only_if(it.way == :disputed, it.lot.count))
  claim rent_on(result) == taken.sum(it => cost_of(it.lot, it.day, stretches))

  taken.map(back => charge(back.lot, back, kind, stretches))
}

fn owed_charges(owed: [Lot], kind: Kind, stretches: [Stretch]) -> List<Charge> {
  claim is_all_of(result, kind) and count_in(result, kind) == total(owed)
  claim count_of(result, kind, :still_owed) == total(owed)
    and count_of(result, kind, :in_dispute) == 0
  claim rent_on(result) == owed.sum(lot => cost_of(lot, none, stretches))

  owed.map(lot => charge(lot, none, kind, stretches))
}

// All that a lot has cost in some stretches, in cents. It went on the day `left`, if it has gone.
spec fn cost_of(lot: Lot, left: Day?, stretches: [Stretch]) -> Int {
  stretches.sum(it => it.daily_rent.units * item_days_in(lot, left, it))
}

spec fn item_days_in(lot: Lot, left: Day?, stretch: Stretch) -> Int {
  lot.count * days_in(lot.earlier, stretch.after, stretch.through)
    + item_days(lot, stretch.after, min(stretch.through, left else stretch.through))
}

// Charges that differ only in their counts, and so in their rent, share a line.
fn merged(charges: [Charge]) -> List<Charge> {
  claim has_the_same_totals(result, charges)

  var lines = Map<Charge, Charge>()
  for at, each in charges {
    invariant has_the_same_totals(lines.values(), charges[..at])
    invariant every key, line in lines {
      line.equipment == key.equipment and line.status == key.status
    }

    blank = Charge { ..each, count: 0, rent: 0 }
    edit line = lines.get_or_insert(blank, blank)
    line.count += each.count
    line.rent += each.rent
  }

  lines.values()
}

fn charge(lot: Lot, back: read Return?, kind: Kind, stretches: [Stretch]) -> Charge {
  claim result.count == lot.count and result.equipment == kind.title
  claim (result.status == :still_owed) == (back is none)
  claim (result.status == :in_dispute) == (back?.way == :disputed)
  claim result.rent.units == cost_of(lot, back?.day, stretches)

  var days_charged = 0, cents = 0
  for at, stretch in stretches {
    invariant cents == cost_of(lot, back?.day, stretches[..at])

    stopped = min(stretch.through, back?.day else stretch.through)
    days = lot.earlier_days(stretch.after, stretch.through)
      + max(0, stopped - max(stretch.after, lot.free_until))
    days_charged += days
    cents += stretch.daily_rent.units * (lot.count * days)
  }

  Charge {
    equipment: kind.title,
    count: lot.count,
    issued: Date.from_day_number(lot.issued),
    issue_slip: lot.slip,
    returned: back.map(it => Date.from_day_number(it.day)),
    return_slip: back?.slip,
    days_charged,
    rent: Euros.units(cents),
    status: back.map(it => outcome_of(it.way)) else :still_owed,
  }
}
