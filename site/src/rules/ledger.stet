// The ledger is never saved. It's worked out from the slips, in the order of their dates, so a
// slip that's entered late or corrected is matched as if it had been right from the start.
import ./account { agreed_in, charged_on, disputed_in, holding_of, received_in }
import ./equipment { Kind, PerKind }
import ./lots { Day }
import ./meaning {
  bought, events, events_on, gain, gain_before, leaves_nobody_short, lost, received, still_disputed,
}
import ./pool { Pool }
import ./postings {
  Change, PartyId, Posting, agreed_before, agreed_gain, disputed_gain, holding_after, paying_on,
  received_by,
}
import ./schedule { Schedule }
import ./slips { Slip }

pub type Ledger = PerKind<Pool>

// Fails with a Shortfall if anyone would give up more than they held undisputed at the time.
pub fn work_out(slips: [Slip], terms: Schedule) -> Ledger {
  claim succeeds == leaves_nobody_short(slips)
  claim if succeeds { follows(result, slips, terms) }

  PerKind {
    trolleys: pool_of(slips, :trolley, terms),
    shelves: pool_of(slips, :shelf, terms),
    buckets: pool_of(slips, :bucket, terms),
  }
}

fn pool_of(slips: [Slip], kind: Kind, terms: Schedule) -> Pool {
  claim succeeds == postings.never_runs_short(events(slips, kind))
  claim if succeeds { follows_its_own_lines(result, slips, kind) }
  claim if succeeds { charges_only_agreed(result, slips, kind) }
  claim if succeeds { follows_each_item(result, slips, kind, terms) }

  Pool(kind, history_of(slips, kind), terms)
}

fn history_of(slips: [Slip], kind: Kind) -> List<Posting> {
  claim every later in 0..result.size {
    every earlier in 0..later { result[earlier].day <= result[later].day }
  }

  claim says_the_same(result, slips, kind)
  claim result == events(slips, kind)

  var history = List<Posting>()
  for at, slip in slips {
    invariant says_the_same(history, slips[..at], kind)
    invariant history == slips[..at].flat_map(it => events_on(it, kind))

    history.append(postings_of(slip, kind))
  }

  // The sort is stable, so the slips of one day stay in the order of their numbers.
  spec unsorted = history
  history.sort_by(it => it.day)

  // There's only one way to sort a list stably.
  prove identical(unsorted, slips.flat_map(slip => events_on(slip, kind)))
  proof stable_sorts_agree(
    history,
    unsorted.sorted_by(it => it.day),
    unsorted,
    (a, b) => a.day < b.day,
  )
  history
}

fn postings_of(slip: Slip, kind: Kind) -> List<Posting> {
  claim says_the_same(result, [slip], kind)
  claim result == events_on(slip, kind)

  if slip.is_void { return [] }
  line = slip.lines.of(kind)
  change: Change = match slip.movement {
    :handover(from, to) => :handover(from, to, line.count - line.disputed, line.disputed)
    :purchase(to) => :purchase(to, line.count)
    :loss(from) => :loss(from, line.count)
  }

  first = Posting { slip: slip.number, day: slip.date.day_number(), change }
  (:handover(from, to), some(settled_on)) = (slip.movement, slip.settled_on) else return [first]
  settlement = Change.settlement(from, to, line.arrived, line.disputed - line.arrived, first.day)
  [first, Posting { slip: slip.number, day: settled_on.day_number(), change: settlement }]
}

pub spec fn follows(ledger: Ledger, slips: [Slip], terms: Schedule) -> Bool {
  every kind: Kind {
    follows_its_own_lines(ledger.of(kind), slips, kind)
      and charges_only_agreed(ledger.of(kind), slips, kind)
      and follows_each_item(ledger.of(kind), slips, kind, terms)
  }
}

// Every figure of a kind is a sum over that kind's lines alone, so buckets can't cancel trolleys.
spec fn follows_its_own_lines(pool: Pool, slips: [Slip], kind: Kind) -> Bool {
  pool.fleet == slips.sum(slip => bought(slip, kind))
    and pool.lost == slips.sum(slip => lost(slip, kind))
    and every party: PartyId {
      agreed_in(pool.account(party)) == slips.sum(slip => gain(slip, kind, party))
        and disputed_in(pool.account(party)) == slips.sum(slip => still_disputed(slip, kind, party))
        and received_in(pool.account(party)) == slips.sum(slip => received(slip, kind, party))
    }
}

// Each party has the very items that following them one at a time gives it. On each day it pays for
// all those that were in hand and past their free days, and for no others.
spec fn follows_each_item(pool: Pool, slips: [Slip], kind: Kind, terms: Schedule) -> Bool {
  every party: PartyId {
    holding_of(pool.account(party)) == holding_after(events(slips, kind), party, terms, kind)
      and every day: Day {
        charged_on(pool.account(party), day)
          == paying_on(events(slips, kind), party, terms, kind, day)
      }
  }
}

// On no day does anyone pay for more items than the slips gave them, undisputed, as it began.
spec fn charges_only_agreed(pool: Pool, slips: [Slip], kind: Kind) -> Bool {
  every party: PartyId {
    every day: Day {
      charged_on(pool.account(party), day) <= slips.sum(slip => gain_before(slip, kind, party, day))
    }
  }
}

spec fn says_the_same(history: [Posting], slips: [Slip], kind: Kind) -> Bool {
  history.sum(it => postings.bought_by(it.change)) == slips.sum(slip => bought(slip, kind))
    and history.sum(it => postings.lost_by(it.change)) == slips.sum(slip => lost(slip, kind))
    and every party: PartyId {
      history.sum(it => agreed_gain(it.change, party)) == slips.sum(slip => gain(slip, kind, party))
        and history.sum(it => disputed_gain(it.change, party))
          == slips.sum(slip => still_disputed(slip, kind, party))
        and history.sum(it => received_by(it.change, party))
          == slips.sum(slip => received(slip, kind, party))
        and every day: Day {
          agreed_before(history, party, day)
            == slips.sum(slip => gain_before(slip, kind, party, day))
        }
    }
}
