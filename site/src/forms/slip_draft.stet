// A slip as it stands in the form, where anything may still be missing.
import text_search
import time { Date }
import unicode
import ../rules/book { Book, Refusal }
import ../rules/equipment { Count, Kind, PerKind, per_kind }
import ../rules/handovers { Handover }
import ../rules/parties { Party }
import ../rules/postings { PartyId }
import ../rules/slips { Line, Movement, Purpose, Slip, keeps_settlement }

pub data DraftLine { count: Count? = none, disputed: Count? = none }

const blank_lines = per_kind(_ => DraftLine {})

pub data SlipDraft {
  date: Date?,
  purpose: Purpose = :handover,
  from: Text = "",
  to: Text = "",
  lines: PerKind<DraftLine> = blank_lines,
  note: Text = "",
  corrects: Slip? = none,
}

pub fn correction_of(slip: Slip, book: Book) -> SlipDraft {
  SlipDraft {
    date: slip.date,
    purpose: slip.movement.purpose(),
    from: slip.movement.sender().map(id => book.name_of(id)) else "",
    to: slip.movement.receiver().map(id => book.name_of(id)) else "",
    lines: per_kind(kind => {
      line = slip.lines.of(kind)
      DraftLine { count: blank_if_zero(line.count), disputed: blank_if_zero(line.disputed) }
    }),
    note: slip.note,
    corrects: slip,
  }
}

pub fn draft_for(handover: Handover, today: Date) -> SlipDraft {
  SlipDraft {
    date: today,
    from: handover.route.buyer.name,
    to: handover.route.grower.name,
    lines: per_kind(kind => DraftLine { count: blank_if_zero(handover.load.of(kind)) }),
    note: "Empties, handed over directly.",
  }
}

fn blank_if_zero(count: Int) -> Count? {
  if count == 0 { none } else { Count.of(count) }
}

pub fn SlipDraft.to_slip(self, book: Book) -> Slip {
  claim if succeeds and @corrects is some(seen) { keeps_settlement(seen, result) }

  movement: Movement = match @purpose {
    :handover => :handover(id_of(@from, "from", book), id_of(@to, "to", book))
    :purchase => :purchase(id_of(@to, "to", book))
    :loss => :loss(id_of(@from, "from", book))
  }

  date = @date else fail Refusal { reason: "Give the slip a date." }
  lines = per_kind(kind => @line_for(kind))
  Slip {
    number: 0,
    date,
    movement,
    lines,
    note: unicode.trim(@note),
    settled_on: @corrects?.settled_on,
  }
}

fn SlipDraft.line_for(self, kind: Kind) -> Line {
  count = @lines.of(kind).count else 0

  // The form hides the disputed column unless it's a handover, but keeps what was typed there.
  disputed = if @purpose == :handover { @lines.of(kind).disputed else 0 } else { 0 }
  if disputed > count {
    fail Refusal { reason: "More {kind.many} are disputed than are on the slip." }
  }

  if @corrects is some(before) and before.settled_on is not none {
    if disputed != before.lines.of(kind).disputed {
      fail Refusal { reason: "This dispute is settled. Reopen it to change what's disputed." }
    }

    return Line { ..before.lines.of(kind), count }
  }

  Line { count, disputed }
}

// The parties to offer for what's been typed. Enter picks the first, so a whole name has to be
// that.
pub fn parties_matching(typed: Str, parties: [Party]) -> List<Party> {
  wanted = unicode.name_key(typed)
  if wanted.is_empty() { return parties }
  parties
    .filter(party => text_search.contains(party.name, wanted))
    .sorted_by(party => (unicode.name_key(party.name) != wanted, party.name.size))
}

fn id_of(name: Str, side: Str, book: Book) -> PartyId {
  if name.is_blank() { fail Refusal { reason: "Say who the slip is {side}." } }
  book.party_named(name)?.id else fail Refusal { reason: "Nobody in the book is called “{name}”." }
}
