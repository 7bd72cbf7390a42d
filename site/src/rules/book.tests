import ../testing/fixtures {
  buyer, counts, depot, grower, party_at, set_terms, slip_of, small_book,
}
import ./parties { Role }
import ./slips { Line, Movement }

fn march(day: Int) -> Date { Date.of(2026, 3, day) else panic("that's in March") }

const today = march(20)

// Slip 2 issues ten trolleys on the 5th, and slip 3 returns eight on the 9th.
fn busy_book() -> Book {
  var book = small_book(march(1))
  _ = book.add_slip(slip_of(march(5), :handover(depot, buyer), counts(10, 0, 50)), today)
  _ = book.add_slip(slip_of(march(9), :handover(buyer, depot), counts(8, 0, 0)), today)
  book
}

// If the book has no such party, this is one that's since been removed.
fn listed(book: Book, id: PartyId) -> Party {
  book.party(id) else Party { ..party_at("Gone", :buyer, 52), id }
}

fn refusal_of(slip: Slip) -> Text {
  var book = busy_book()
  _ = book.add_slip(slip, today) catch e { return e.reason }
  "accepted"
}

test "a slip that makes no sense is refused" {
  (one, issue) = (counts(1, 0, 0), slips.Movement.handover(depot, buyer))
  expect refusal_of(slip_of(today, issue, one)) == "accepted"
  expect refusal_of(slip_of(march(21), issue, one)) == "A slip can't be dated after today."
  expect refusal_of(slip_of(Date.from_day_number(0), issue, one))
    == "A slip can't be dated before 2000."
  expect refusal_of(slip_of(today, issue, counts(0, 0, 0))) == "Give at least one quantity."
  expect refusal_of(slip_of(today, :handover(depot, depot), one))
    == "A handover needs two different parties."
  expect refusal_of(slip_of(today, :handover(depot, 9), one))
    == "A party on the slip isn't in the book."
  expect refusal_of(slip_of(today, :purchase(buyer), one)) == "New equipment goes to a depot."
  expect refusal_of(slip_of(today, :loss(buyer), one, disputed: one))
    == "Only a handover can be disputed."

  disputed = slip_of(march(10), issue, one, disputed: one)
  expect refusal_of(Slip { ..disputed, settled_on: march(9) })
    == "A dispute can't be settled before the date of its slip."
  expect refusal_of(Slip { ..disputed, settled_on: march(21) })
    == "A settlement can't be dated after today."
}

test "spare buckets don't make up for missing trolleys" {
  expect refusal_of(slip_of(today, :handover(buyer, depot), counts(3, 0, 0)))
    == "Bloom Export had 2 undisputed trolleys at that point, and this slip takes 3."
}

test "a late slip can't take what a later one has already handed on" {
  expect refusal_of(slip_of(march(6), :handover(buyer, grower), counts(2, 0, 0))) == "accepted"
  expect refusal_of(slip_of(march(6), :handover(buyer, grower), counts(3, 0, 0)))
    == "That would leave Bloom Export with 7 undisputed trolleys for slip 3, which takes 8."
}

test "an issue can be voided only once its return has been" {
  var book = busy_book()
  (issue, back) = (copy book.slips[1], copy book.slips[2])
  expect book.replace_slip(issue, Slip { ..issue, is_void: true }, today) fails Refusal { .. }
  book.replace_slip(back, Slip { ..back, is_void: true }, today)
  book.replace_slip(issue, Slip { ..issue, is_void: true }, today)
  expect book.ledger().trolleys.account(depot).agreed() == 100
  expect book.replace_slip(issue, issue, today) fails Refusal {
    reason: "Slip 2 has been changed meanwhile. Please open it again.",
  }
}

test "names are unique, and a party that's on a slip keeps its place and its role" {
  var book = busy_book()
  expect book.add_party(party_at("bloom EXPORT", :buyer, 52)) fails Refusal {
    reason: "Bloom Export is already in the book.",
  }

  expect book.party_named("\u{a0}bloom export ")?.id == buyer
  expect book.add_party(party_at(" ", :buyer, 52)) fails Refusal {
    reason: "Give the party a name.",
  }

  (on_slips, on_none) = (listed(book, buyer), listed(book, grower))
  expect book.remove_party(on_slips) fails Refusal { .. }
  expect book.change_party(on_slips, Party { ..on_slips, role: :depot }) fails Refusal { .. }
  book.remove_party(on_none)
  expect book.add_party(party_at("Green Roses", :grower, 52)) == 4
}

test "a backup reads back, unless it breaks a rule" {
  text = json.encode(busy_book())
  expect read_book(text) == busy_book()
  expect read_book("\{}") fails Refusal { .. }
  for (sound, damaged) in [
    (`"count":8`, `"count":11`),
    (`"count":8,"disputed":0`, `"count":8,"disputed":9`),
    (`"number":3`, `"number":2`),
    (`"id":3`, `"id":2`),
    (`"id":3`, `"id":4`),
    ("Green Roses", "auction"),
    ("Green Roses", " "),
    ("2026-03-01", "1999-03-01"),
    (`"role":"depot"`, `"role":"buyer"`),
    (`"id":2`, `"id":0`),
  ] {
    expect text.contains(sound)
    expect read_book(text.replace(sound, damaged)) fails Refusal { .. }
  }
}

type Id = Int where 1 <= it <= 4
type Few = Int where 0 <= it <= 4
type InMarch = Int where 1 <= it <= 22

data Written {
  day: InMarch,
  from: Id?,
  to: Id?,
  counts: PerKind<(Few, Few, Few)>,
  settled: InMarch?,
  note: Text,
}

type Action =
  | write(Written)
  | correct(Id, Written)
  | void_or_reinstate(Id)
  | reopen(Id)
  | add_party(Party)
  | change_party(Id, Party)
  | remove_party(Id)
  | save_terms(InMarch, PerKind<Terms>)
  | remove_terms(Id)
  | set_nearby_km(Kilometers)

type Actions = List<Action> where it.size <= 20

fn Written.slip(self) -> Slip {
  movement: Movement = match (@from, @to) {
    (some(from), some(to)) => :handover(from, to)
    (some(from), none) => :loss(from)
    (none, to) => :purchase(to else depot)
  }

  lines = equipment.per_kind(kind => {
    (agreed, arrived, stayed) = @counts.of(kind)
    if movement is not :handover(_, _) { return Line { count: agreed } }
    Line { count: agreed + arrived + stayed, disputed: arrived + stayed, arrived }
  })

  Slip {
    number: 0,
    date: march(@day),
    movement,
    lines,
    note: @note,
    settled_on: @settled.map(day => march(day)),
  }
}

fn act(edit book: Book, action: Action) {
  match action {
    :write(written) => _ = book.add_slip(written.slip(), today)
    :correct(back, written) => book.replace_slip(recent(book, back), written.slip(), today)
    :void_or_reinstate(back) => {
      seen = recent(book, back)
      book.replace_slip(seen, Slip { ..seen, is_void: not seen.is_void }, today)
    }
    :reopen(back) => book.replace_slip(recent(book, back), recent(book, back).reopened(), today)
    :add_party(party) => _ = book.add_party(party)
    :change_party(id, party) => book.change_party(listed(book, id), party)
    :remove_party(id) => book.remove_party(listed(book, id))
    :save_terms(day, kinds) => set_terms(edit book, DatedTerms { start: march(day), kinds })
    :remove_terms(at) => book.remove_terms(copy book.terms.sets[at % book.terms.sets.size])
    :set_nearby_km(nearby_km) => book.nearby_km = nearby_km
  }
}

fn recent(book: Book, back: Id) -> Slip { book.slips[max(0, book.slips.size - back)] }

// A book that couldn't be read back would give way to the sample at the next visit.
test "whatever a clerk does, the book has a ledger, and reads back as it was saved" (
  actions: Actions,
) {
  set_time_limit(120s)
  var book = busy_book()
  for action in actions {
    act(edit book, action) catch _ { continue }
    expect read_book(json.encode(book)) == book
    for kind in Kind.all {
      pool = copy book.ledger().of(kind)
      expect book.parties.sum(it => pool.agreed(it.id) + pool.account(it.id).disputed())
        == pool.fleet - pool.lost
    }
  }
}

test "a backup that has used every id takes no more parties" {
  var book =
    read_book(json.encode(busy_book()).replace(`"last_party_id":3`, `"last_party_id":4294967295`))
  expect book.add_party(party_at("Tulips", :grower, 52)) fails Refusal { .. }
}
