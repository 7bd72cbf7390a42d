// The figures that the page shows: how old a party's debts are, and its rent.
import time { Date }
import ./account { Account, agreed_in, charged_day_by_day, charged_on }
import ./equipment { Euros, Kind }
import ./ledger { Ledger }
import ./lots { Day, Lot }
import ./parties { Party, Role }
import ./postings { PartyId, only_if }
import ./schedule { Schedule, Stretch, covers }
import ./slips { Slip }

part lemmas/standing

pub table Band | title: Str {
  fresh        | "0–7 days"
  ripe         | "8–14 days"
  late         | "15–30 days"
  wilted       | "Over 30 days"
}

pub data Ages { fresh: Int, ripe: Int, late: Int, wilted: Int }

pub fn Ages.of(self, band: Band) -> Int {
  match band {
    :fresh => @fresh
    :ripe => @ripe
    :late => @late
    :wilted => @wilted
  }
}

pub fn band_for(age: Int) -> Band {
  if age <= 7 { :fresh } else if age <= 14 { :ripe } else if age <= 30 { :late } else { :wilted }
}

// A backup from another time zone may have a slip that's dated tomorrow.
pub fn age_of(lot: Lot, today: Day) -> Int { max(0, today - lot.issued) }

pub fn ages_in(account: Account, today: Day) -> Ages {
  claim result.fresh + result.ripe + result.late + result.wilted == agreed_in(account)
  claim result.wilted == older_than(30, account, today)
    and result.late + result.wilted == older_than(14, account, today)
    and result.ripe + result.late + result.wilted == older_than(7, account, today)

  var ages = Ages { fresh: 0, ripe: 0, late: 0, wilted: 0 }
  for lot in account.lots {
    match band_for(age_of(lot, today)) {
      :fresh => ages.fresh += lot.count
      :ripe => ages.ripe += lot.count
      :late => ages.late += lot.count
      :wilted => ages.wilted += lot.count
    }
  }

  ages
}

spec fn older_than(days: Int, account: Account, today: Day) -> Int {
  account.lots.sum(lot => only_if(lot.issued + days < today, lot.count))
}

// The days after `after`, up to and including `through`.
pub data Period { after: Day, through: Day }

// No slip is dated as early as day 0.
pub fn all_days_to(today: Day) -> Period { Period { after: 0, through: today } }

pub fn one_day(day: Day) -> Period { Period { after: day - 1, through: day } }

// Each calendar month from today's back to that of `first`. Today's month ends today.
pub fn months_back_to(first: Date, today: Date) -> List<Period> {
  var months = List<Period>(), last = today
  while last >= first {
    month_before = last.plus_days(-last.day) else break
    months.push(Period { after: month_before.day_number(), through: last.day_number() })
    last = month_before
  }

  months
}

// The rent in cents for the days after `after`, up to and including `through`, each at its own
// rent.
pub spec fn rent_day_by_day(
  account: Account,
  terms: Schedule,
  kind: Kind,
  after: Day,
  through: Day,
) -> Int {
  decreases through - after
  claim result >= 0

  if through <= after { return 0 }
  rent_day_by_day(account, terms, kind, after, through - 1)
    + terms.on(through, kind).daily_rent.units * charged_on(account, through)
}

pub fn rent_for(
  account: Account,
  role: Role,
  terms: Schedule,
  kind: Kind,
  period: Period,
) -> Euros {
  claim result.units
    == only_if(role != :depot, rent_day_by_day(account, terms, kind, period.after, period.through))

  if not role.pays_rent { return 0 }
  stretches = terms.stretches(kind, period.after, period.through)
  proof stretches_add_up(account, stretches, terms, kind, period.after, period.through)
  Euros.units(stretches.sum(it => it.daily_rent.units * account.rent_days(it.after, it.through)))
}

// A party's rent for all kinds together.
pub fn rent_of(party: Party, ledger: Ledger, terms: Schedule, period: Period) -> Euros {
  claim result.units == only_if(
    party.role != :depot,
    Kind.all.sum(
      kind => rent_day_by_day(
        ledger.of(kind).account(party.id),
        terms,
        kind,
        period.after,
        period.through,
      )
    ),
  )

  Kind.all.sum(kind => rent_for(ledger.of(kind).account(party.id), party.role, terms, kind, period))
}

// What's in dispute on a party's slips, whichever side of them it's on.
pub fn disputed_with(party: PartyId, kind: Kind, slips: [Slip]) -> Int {
  slips.sum(slip => if slip.names(party) and slip.status() == :disputed {
    slip.lines.of(kind).disputed
  } else {
    0
  })
}
