import ../rules/handovers { suggest }
import ../rules/plan_model { Market, today }
import ../testing/dates { days_ago }
import ../testing/fixtures { party_at }
import ../testing/worked_book { worked_book }

test "every suggestion can be drafted and saved, in either order, and then none is left" (
  market: Market,
  is_reversed: Bool,
) {
  set_time_limit(120s)
  var book = market.book()
  plan = suggest(book, book.ledger(), today)
  for handover in if is_reversed { plan.reversed() } else { plan } {
    slip = draft_for(handover, today).to_slip(book)
    (buyer, grower) = handover.pair()
    expect slip.movement == :handover(buyer, grower) and slip.date == today
    for kind in Kind.all {
      expect slip.lines.of(kind) == Line { count: handover.load.of(kind) }
    }

    _ = book.add_slip(slip, today)
  }

  expect suggest(book, book.ledger(), today).is_empty()
}

test "a correction that changes nothing gives back its slip, whatever happened on it" {
  book = worked_book()
  var settled = Slip { ..book.slips[4], settled_on: days_ago(3), note: "Found at the dock." }
  settled.lines.trolleys.arrived = 1
  for slip in book.slips + [settled] {
    expect correction_of(slip, book).to_slip(book) == Slip { ..slip, number: 0 }
  }
}

// Names made of these differ by case, by accents, and by how an accent is written.
const letters: List<Text> = [
  "u",
  "U",
  "ü",
  "Ü",
  "u\u{308}",
  "ú",
  "ss",
  "ß",
  "ς",
  "Σ",
  "İ",
  "ı",
  "i",
  " ",
]

type Letter = Int where 0 <= it < letters.size
type Spelling = List<Letter> where it.size <= 3

test "a whole name is offered first, however it's typed" (spellings: List<Spelling>) {
  names = spellings.map(spelling => spelling.map(at => letters[at]).join(""))
  var book = Book()
  for name in names {
    _ = book.add_party(party_at(unicode.trim(name), :buyer, 52)) catch _ { continue }
  }

  for typed in names {
    meant = book.party_named(typed) else continue
    expect parties_matching(typed, book.parties).first()?.name == meant.name
  }
}
