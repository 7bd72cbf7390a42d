// A slip records that equipment changed hands, joined the fleet or was lost.
import json { Json }
import time { Date }
import ./equipment { Count, Kind, PerKind }
import ./postings { PartyId }
import ./soundness { is_dated_by }

pub type Movement =
  | handover(from: PartyId, to: PartyId)
  | purchase(to: PartyId)
  | loss(from: PartyId)

pub Movement is Json

// Of the `count` on the slip, the other side denies `disputed`. A settlement then finds that
// `arrived` of those did change hands.
pub data Line is Json { count: Count = 0, disputed: Count = 0, arrived: Count = 0 }
  where arrived <= disputed <= count

pub data Slip is Json {
  number: Int,
  date: Date,
  movement: Movement,
  lines: PerKind<Line>,
  note: Text = "",
  settled_on: Date? = none,
  // A void slip keeps its number and its place in the book, and counts for nothing.
  is_void: Bool = false,
}

pub type Unsettled = Slip where it.settled_on is none

pub table Status | title: Str {
  agreed         | "Agreed"
  disputed       | "Disputed"
  settled        | "Settled"
  void           | "Void"
}

pub table Purpose | title: Str {
  handover        | "Handover"
  purchase        | "New equipment"
  loss            | "Loss"
}

pub fn Movement.purpose(self) -> Purpose {
  match self {
    :handover(_, _) => :handover
    :purchase(_) => :purchase
    :loss(_) => :loss
  }
}

pub fn Movement.sender(self) -> PartyId? {
  match self {
    :handover(from, _) | :loss(from) => from
    :purchase(_) => none
  }
}

pub fn Movement.receiver(self) -> PartyId? {
  match self {
    :handover(_, to) | :purchase(to) => to
    :loss(_) => none
  }
}

pub fn Slip.names(self, party: PartyId) -> Bool {
  @movement.sender() == party or @movement.receiver() == party
}

pub fn Slip.has_dispute(self) -> Bool { Kind.all.any(kind => @lines.of(kind).disputed > 0) }

pub fn Slip.status(self) -> Status {
  if @is_void { return :void }
  if not @has_dispute() { return :agreed }
  if @settled_on is none { :disputed } else { :settled }
}

// Only a backup or a wrong clock can bring such a slip.
pub fn Slip.is_ahead(self, today: Date) -> Bool {
  claim result == (not @is_void and not is_dated_by(self, today))

  not @is_void and (@date > today or (@settled_on is some(date) and date > today))
}

pub fn Slip.reopened(self) -> Slip {
  lines = equipment.per_kind(kind => Line { ..@lines.of(kind), arrived: 0 })
  Slip { ..self, lines, settled_on: none }
}

pub spec fn keeps_settlement(seen: Slip, changed: Slip) -> Bool {
  seen.settled_on is none
    or (changed.settled_on == seen.settled_on and every kind: Kind {
      changed.lines.of(kind).disputed == seen.lines.of(kind).disputed
        and changed.lines.of(kind).arrived == seen.lines.of(kind).arrived
    })
}
