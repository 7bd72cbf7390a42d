// Where every item of one kind of equipment is. A pool knows nothing of the other kinds.
import ./account { Account, agreed_in, charged_on, disputed_in, holding_of, received_in }
import ./equipment { Kind }
import ./items
import ./lots { Day, Lot }
import ./postings {
  PartyId, Posting, Quantity, agreed_before, agreed_gain, disputed_gain, holding_after, paying_on,
  received_by,
}
import ./schedule { Schedule }

part lemmas/pool

// A slip has a party give up more than it holds undisputed.
pub data Shortfall { slip: Int, party: PartyId, kind: Kind, held: Int, wanted: Int }

pub type Pool {
  kind: Kind,
  pub readonly accounts: Map<PartyId, Account> = Map(),
  pub readonly fleet: Int = 0,
  pub readonly lost: Int = 0,
}
  // Everyone's holdings add up to the fleet, less recorded losses.
  claim held_by_all(@accounts) == @fleet - @lost

spec fn held_by_all(accounts: Map<PartyId, Account>) -> Int {
  accounts.values().sum(it => agreed_in(it) + disputed_in(it))
}

pub fn Pool.account(self, party: PartyId) -> Account { @accounts.get(party) else Account() }

pub fn Pool.agreed(self, party: PartyId) -> Int {
  claim result == agreed_in(@account(party))

  @accounts.get(party)?.agreed() else 0
}

pub fn Pool.disputed(self, party: PartyId) -> Int {
  claim result == disputed_in(@account(party))

  @accounts.get(party)?.disputed() else 0
}

// Works out the pool from all of its postings.
pub fn Pool.new(kind: Kind, history: [Posting], terms: Schedule) -> Pool {
  proved require every later in 0..history.size {
    every earlier in 0..later { history[earlier].day <= history[later].day }
  }

  claim succeeds == postings.never_runs_short(history)
  claim if succeeds {
    result.fleet == history.sum(it => postings.bought_by(it.change))
      and result.lost == history.sum(it => postings.lost_by(it.change))
  }

  claim if succeeds {
    every party: PartyId {
      agreed_in(result.account(party)) == history.sum(it => agreed_gain(it.change, party))
        and disputed_in(result.account(party)) == history.sum(it => disputed_gain(it.change, party))
        and received_in(result.account(party)) == history.sum(it => received_by(it.change, party))
    }
  }

  claim if succeeds {
    every party: PartyId {
      holding_of(result.account(party)) == holding_after(history, party, terms, kind)
        and every day: Day {
          charged_on(result.account(party), day) == paying_on(history, party, terms, kind, day)
        }
    }
  }

  // Nobody pays for more items on a day than they held undisputed as it began.
  claim if succeeds {
    every party: PartyId {
      every day: Day {
        charged_on(result.account(party), day) <= agreed_before(history, party, day)
      }
    }
  }

  var pool = Pool { kind }
  for at, posting in history {
    invariant every done in 0..at { postings.is_covered(history[done].change, history[..done]) }
    invariant every party: PartyId {
      agreed_in(pool.account(party)) == history[..at].sum(it => agreed_gain(it.change, party))
    }

    invariant every party: PartyId {
      every day: Day {
        charged_on(pool.account(party), day) <= agreed_before(history[..at], party, day)
      }
    }

    invariant every party: PartyId {
      every next in at..history.size {
        account.has_no_return_after(pool.account(party), history[next].day)
      }
    }

    invariant every party: PartyId {
      holding_of(pool.account(party)) == holding_after(history[..at], party, terms, kind)
    }

    invariant every party: PartyId {
      every day: Day {
        charged_on(pool.account(party), day) == paying_on(history[..at], party, terms, kind, day)
      }
    }

    spec before = pool
    pool.post(posting, terms.on(posting.day, kind).free_days)

    // Up to the posting's day the rent is as it was, and after that it follows what's in hand.
    prove every party: PartyId {
      every day: Day {
        charged_on(pool.account(party), day)
          == paying_on(history[..at + 1], party, terms, kind, day)
      }
    } by {
      charges_the_next_day(
        before.account(party),
        pool.account(party),
        history[..at],
        posting,
        party,
        terms,
        kind,
        day,
      )
    }

    // The postings are in order, so any later day begins with all of those so far.
    prove every party: PartyId {
      every day: Day {
        if day > posting.day {
          agreed_before(history[..at + 1], party, day)
            == history[..at + 1].sum(it => agreed_gain(it.change, party))
        }
      }
    }

    // Nothing has been returned that late, so such a day charges only the lots that are held.
    prove every party: PartyId {
      every day: Day {
        if day > posting.day {
          charged_on(pool.account(party), day) <= agreed_in(pool.account(party))
        }
      }
    }
  }

  pool
}

fn Pool.post(edit self, posting: Posting, free_days: Quantity) {
  claim succeeds == match posting.change {
    :loss(from, count) => count <= agreed_in((old self).account(from))
    :handover(from, _, agreed, disputed) => agreed + disputed <= agreed_in((old self).account(from))
    else => true
  }

  claim if succeeds {
    @fleet == old @fleet + postings.bought_by(posting.change)
      and @lost == old @lost + postings.lost_by(posting.change)
  }

  claim if succeeds {
    every party: PartyId {
      is_posted(posting, party, (old self).account(party), @account(party))
    }
  }

  claim if succeeds {
    every party: PartyId {
      holding_of(@account(party))
        == postings.after_posting(holding_of((old self).account(party)), posting, party, free_days)
    }
  }

  (slip, day) = (posting.slip, posting.day)

  // The day of the posting is free, and so are the `free_days` after it.
  free_until = day + free_days
  match posting.change {
    :purchase(to, count) => {
      @accounts.get_or_insert(to, Account()).receive(count, slip, day, free_until)
      @fleet += count
    }
    :loss(from, count) => {
      @check_holds(from, count, slip)
      @accounts.get_or_insert(from, Account()).hand_on(count, slip, day, way: :lost)
      @lost += count
    }
    :handover(from, to, agreed, disputed) => {
      @check_holds(from, agreed + disputed, slip)
      edit sender = @accounts.get_or_insert(from, Account())
      sender.hand_on(agreed, slip, day)
      sender.hand_on(disputed, slip, day, way: :disputed)
      @accounts.get_or_insert(to, Account()).receive(agreed, slip, day, free_until)
    }
    :settlement(from, to, arrived, stayed, sent_on) => {
      @accounts.get_or_insert(from, Account()).settle(slip, sent_on, day, arrived, stayed)
      @accounts.get_or_insert(to, Account()).receive(arrived, slip, sent_on, free_until)
    }
  }
}

spec fn is_posted(posting: Posting, party: PartyId, before: Account, after: Account) -> Bool {
  agreed_in(after) == agreed_in(before) + agreed_gain(posting.change, party)
    and disputed_in(after) == disputed_in(before) + disputed_gain(posting.change, party)
    and received_in(after) == received_in(before) + received_by(posting.change, party)
    and account.keeps_the_past(before, after, posting.day)
}

fn Pool.check_holds(self, party: PartyId, wanted: Int, slip: Int) {
  claim succeeds == (wanted <= agreed_in(@account(party)))

  held = @agreed(party)
  if held < wanted { fail Shortfall { slip, party, kind: @kind, held, wanted } }
}
