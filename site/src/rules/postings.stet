// A posting is what one slip, or its settlement, does to one kind of equipment.
import ./lots { Day }

pub type PartyId = Int
pub type Amount = Int where it >= 0

pub type Change =
  | purchase(to: PartyId, count: Amount)
  | loss(from: PartyId, count: Amount)
  | handover(from: PartyId, to: PartyId, agreed: Amount, disputed: Amount)
  | settlement(from: PartyId, to: PartyId, arrived: Amount, stayed: Amount, sent_on: Day)

pub data Posting { slip: Int, day: Day, change: Change }

// The rest of this file says what a posting means, by plain arithmetic with no lots in it. The
// pool is proved to agree.

pub spec fn bought_by(change: Change) -> Int {
  if change is :purchase(_, count) { count } else { 0 }
}

pub spec fn lost_by(change: Change) -> Int {
  if change is :loss(_, count) { count } else { 0 }
}

pub spec fn only_if(applies: Bool, count: Int) -> Int {
  if applies { count } else { 0 }
}

pub spec fn agreed_gain(change: Change, party: PartyId) -> Int {
  match change {
    :purchase(to, count) => only_if(party == to, count)
    :loss(from, count) => -only_if(party == from, count)
    :handover(from, to, agreed, disputed) =>
      only_if(party == to, agreed) - only_if(party == from, agreed + disputed)
    :settlement(from, to, arrived, stayed, _) =>
      only_if(party == to, arrived) + only_if(party == from, stayed)
  }
}

pub spec fn received_by(change: Change, party: PartyId) -> Int {
  match change {
    :purchase(to, count) | :handover(_, to, count, _) | :settlement(_, to, count, _, _) =>
      only_if(party == to, count)
    :loss(_, _) => 0
  }
}

pub spec fn disputed_gain(change: Change, party: PartyId) -> Int {
  match change {
    :handover(from, _, _, disputed) => only_if(party == from, disputed)
    :settlement(from, _, arrived, stayed, _) => -only_if(party == from, arrived + stayed)
    else => 0
  }
}

// What a party held undisputed as a day began.
pub spec fn agreed_before(postings: [Posting], party: PartyId, day: Day) -> Int {
  postings.sum(it => only_if(it.day < day, agreed_gain(it.change, party)))
}
