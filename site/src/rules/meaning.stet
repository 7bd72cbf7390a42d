// What a slip means, said in plain arithmetic. None of this runs: the ledger is proved against it.
import ./equipment { Kind }
import ./lots { Day }
import ./postings { PartyId, Posting, only_if }
import ./slips { Slip }

pub spec fn bought(slip: Slip, kind: Kind) -> Int {
  only_if(slip.movement is :purchase(_) and not slip.is_void, slip.lines.of(kind).count)
}

pub spec fn lost(slip: Slip, kind: Kind) -> Int {
  only_if(slip.movement is :loss(_) and not slip.is_void, slip.lines.of(kind).count)
}

// What a slip adds to a party's undisputed holding, which is negative for its sender.
pub spec fn gain(slip: Slip, kind: Kind, party: PartyId) -> Int {
  gain_on_its_day(slip, kind, party) + gain_when_settled(slip, kind, party)
}

spec fn gain_on_its_day(slip: Slip, kind: Kind, party: PartyId) -> Int {
  if slip.is_void { return 0 }
  line = slip.lines.of(kind)
  match slip.movement {
    :purchase(to) => only_if(party == to, line.count)
    :loss(from) => -only_if(party == from, line.count)
    :handover(from, to) =>
      only_if(party == to, line.count - line.disputed) - only_if(party == from, line.count)
  }
}

spec fn gain_when_settled(slip: Slip, kind: Kind, party: PartyId) -> Int {
  :handover(from, to) = slip.movement else return 0
  if slip.is_void or slip.settled_on is none { return 0 }
  line = slip.lines.of(kind)
  only_if(party == to, line.arrived) + only_if(party == from, line.disputed - line.arrived)
}

pub spec fn gain_before(slip: Slip, kind: Kind, party: PartyId, day: Day) -> Int {
  was_settled = slip.settled_on is some(date) and date.day_number() < day
  only_if(slip.date.day_number() < day, gain_on_its_day(slip, kind, party))
    + only_if(was_settled, gain_when_settled(slip, kind, party))
}

// What's disputed counts as received only once a settlement has found that it arrived.
pub spec fn received(slip: Slip, kind: Kind, party: PartyId) -> Int {
  if slip.is_void { return 0 }
  line = slip.lines.of(kind)
  match slip.movement {
    :purchase(to) => only_if(party == to, line.count)
    :loss(_) => 0
    :handover(_, to) => only_if(
      party == to,
      line.count - line.disputed + only_if(slip.settled_on is not none, line.arrived),
    )
  }
}

pub spec fn still_disputed(slip: Slip, kind: Kind, party: PartyId) -> Int {
  :handover(from, _) = slip.movement else return 0
  only_if(
    party == from and not slip.is_void and slip.settled_on is none,
    slip.lines.of(kind).disputed,
  )
}

// All that happened to one kind, in the order of the days, and within a day of the slips.
pub spec fn events(slips: [Slip], kind: Kind) -> [Posting] {
  opaque

  all = slips.flat_map(slip => events_on(slip, kind))

  // A sort needs a list that could fit in memory.
  if all.size > Size.max_items() { return [] }
  all.sorted_by(it => it.day)
}

pub spec fn events_on(slip: Slip, kind: Kind) -> [Posting] {
  if slip.is_void { return [] }
  (line, day) = (slip.lines.of(kind), slip.date.day_number())
  match slip.movement {
    :purchase(to) => [Posting { slip: slip.number, day, change: :purchase(to, line.count) }]
    :loss(from) => [Posting { slip: slip.number, day, change: :loss(from, line.count) }]
    :handover(from, to) => {
      sent = Posting {
        slip: slip.number,
        day,
        change: :handover(from, to, line.count - line.disputed, line.disputed),
      }

      settled_on = slip.settled_on else return [sent]
      [
        sent,
        Posting {
          slip: slip.number,
          day: settled_on.day_number(),
          change: :settlement(from, to, line.arrived, line.disputed - line.arrived, day),
        },
      ]
    }
  }
}

// This doesn't depend on the terms, so changing those can't leave anyone short.
pub spec fn leaves_nobody_short(slips: [Slip]) -> Bool {
  opaque

  every kind: Kind { postings.never_runs_short(events(slips, kind)) }
}
