// A posting is what one slip, or its settlement, does to one kind of equipment.
import ./equipment { Kind }
import ./items { Holding, Item, after_disputing, after_getting, after_giving, after_settling }
import ./lots { Day }
import ./schedule { Schedule }

part lemmas/postings

pub type PartyId = Int

// A number of items or days. Unlike a slip's Count, it has no upper limit.
pub type Quantity = Int where it >= 0

pub type Change =
  | purchase(to: PartyId, count: Quantity)
  | loss(from: PartyId, count: Quantity)
  | handover(from: PartyId, to: PartyId, agreed: Quantity, disputed: Quantity)
  | settlement(from: PartyId, to: PartyId, arrived: Quantity, stayed: Quantity, sent_on: Day)

pub data Posting { slip: Int, day: Day, change: Change }

// The rest of this file says what a posting means, by plain arithmetic with no lots in it. The
// pool is proved to agree.

pub spec fn bought_by(change: Change) -> Int {
  if change is :purchase(_, count) { count } else { 0 }
}

pub spec fn lost_by(change: Change) -> Int {
  if change is :loss(_, count) { count } else { 0 }
}

pub spec fn only_if(applies: Bool, count: Int) -> Int {
  if applies { count } else { 0 }
}

pub spec fn agreed_gain(change: Change, party: PartyId) -> Int {
  match change {
    :purchase(to, count) => only_if(party == to, count)
    :loss(from, count) => -only_if(party == from, count)
    :handover(from, to, agreed, disputed) =>
      only_if(party == to, agreed) - only_if(party == from, agreed + disputed)
    :settlement(from, to, arrived, stayed, _) =>
      only_if(party == to, arrived) + only_if(party == from, stayed)
  }
}

pub spec fn received_by(change: Change, party: PartyId) -> Int {
  match change {
    :purchase(to, count) | :handover(_, to, count, _) | :settlement(_, to, count, _, _) =>
      only_if(party == to, count)
    :loss(_, _) => 0
  }
}

pub spec fn disputed_gain(change: Change, party: PartyId) -> Int {
  match change {
    :handover(from, _, _, disputed) => only_if(party == from, disputed)
    :settlement(from, _, arrived, stayed, _) => -only_if(party == from, arrived + stayed)
    else => 0
  }
}

// What a party held undisputed as a day began.
pub spec fn agreed_before(postings: [Posting], party: PartyId, day: Day) -> Int {
  postings.sum(it => only_if(it.day < day, agreed_gain(it.change, party)))
}

// Nobody ever gives up more than they hold undisputed at that point.
pub spec fn never_runs_short(postings: [Posting]) -> Bool {
  every at, it in postings { is_covered(it.change, postings[..at]) }
}

pub spec fn is_covered(change: Change, earlier: [Posting]) -> Bool {
  match change {
    :loss(from, count) => count <= earlier.sum(it => agreed_gain(it.change, from))
    :handover(from, _, agreed, disputed) =>
      agreed + disputed <= earlier.sum(it => agreed_gain(it.change, from))
    else => true
  }
}

// Which items a party has once some postings have been made, in their order. Items get the free
// days that are in force on the day of the posting that brings them.
pub spec fn holding_after(
  postings: [Posting],
  party: PartyId,
  terms: Schedule,
  kind: Kind,
) -> Holding {
  last = postings.last() else return Holding { in_hand: [], in_dispute: [] }
  after_posting(
    holding_after(postings[..postings.size - 1], party, terms, kind),
    last,
    party,
    terms.on(last.day, kind).free_days,
  )
}

pub spec fn after_posting(
  holding: Holding,
  posting: Posting,
  party: PartyId,
  free_days: Int,
) -> Holding {
  (slip, day) = (posting.slip, posting.day)
  fresh = Item { slip, issued: day, free_until: day + free_days }
  match posting.change {
    :purchase(to, count) => if party == to { after_getting(holding, count, fresh) } else { holding }
    :loss(from, count) => if party == from { after_giving(holding, count) } else { holding }
    :handover(from, to, agreed, disputed) => {
      rest = if party == from {
        after_disputing(after_giving(holding, agreed), disputed, slip, day)
      } else {
        holding
      }

      if party == to { after_getting(rest, agreed, fresh) } else { rest }
    }
    :settlement(from, to, arrived, _, sent_on) => {
      rest = if party == from { after_settling(holding, slip, day, arrived) } else { holding }
      if party == to {
        after_getting(rest, arrived, Item { ..fresh, issued: sent_on })
      } else {
        rest
      }
    }
  }
}

// A party pays for just the items that were in hand as a day began, and past their free days.
pub spec fn paying_on(
  postings: [Posting],
  party: PartyId,
  terms: Schedule,
  kind: Kind,
  day: Day,
) -> Int {
  items.paying(holding_after(postings.filter(it => it.day < day), party, terms, kind), day)
}

// The fewest and the most free days that the terms give on a slip's date and on its settlement's.
// They're the same unless the terms changed in between.
pub spec data Allowance { slip: Int, fewest: Int, most: Int }

// Whatever the disputes and the later terms, none of a slip's items is charged within the free days
// after its issue. Nor does any have more than those free days left after the latest posting, so
// rent always starts again.
pub proof fn free_days_hold(
  postings: [Posting],
  party: PartyId,
  terms: Schedule,
  kind: Kind,
  given: Allowance,
  latest: Day,
) {
  require every later in 0..postings.size {
    every earlier in 0..later { postings[earlier].day <= postings[later].day }
  }

  require every it in postings {
    it.day <= latest and (not (it.change is :settlement(_, _, _, _, sent_on) and sent_on > it.day))
  }

  require every it in postings {
    it.slip != given.slip or given.fewest <= terms.on(it.day, kind).free_days <= given.most
  }

  require given.most >= 0
  claim is_fair(holding_after(postings, party, terms, kind), given, latest)

  last = postings.last() else return
  earlier = postings[..postings.size - 1]
  free_days_hold(earlier, party, terms, kind, given, last.day)
  stays_fair(
    holding_after(earlier, party, terms, kind),
    last,
    party,
    terms.on(last.day, kind).free_days,
    given,
  )
}

spec fn is_fair(holding: Holding, given: Allowance, latest: Int) -> Bool {
  (every it in holding.in_hand { has_its_free_days(it, given, latest) })
    and every it in holding.in_dispute {
      it.day <= latest and has_its_free_days(it.item, given, it.day)
    }
}

spec fn has_its_free_days(item: Item, given: Allowance, day: Int) -> Bool {
  item.slip != given.slip or item.issued + given.fewest <= item.free_until <= day + given.most
}
