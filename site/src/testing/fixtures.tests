// The pieces that the tests' books are made of, and a small book. Its parties lie on one meridian,
// where a hundredth of a degree is 1.112 km.
import time { Date }
import ../rules/book { Book, usual_terms }
import ../rules/equipment { Amendment, Count, DailyRent, FreeDays, LossPrice, PerKind, Terms }
import ../rules/parties { Party, Role }
import ../rules/places { Latitude, Place }
import ../rules/schedule { DatedTerms }
import ../rules/slips { Line, Movement, Slip }
import ./dates { in_2027 }

// The ids in `small_book`. Every book's depot is its first party.
pub const depot = 1
pub const buyer = 2
pub const grower = 3

// The ids in the books that have Bos, Kok and Groen.
pub const bos = 2
pub const kok = 3
pub const groen = 4

pub fn counts(trolleys: Count, shelves: Count, buckets: Count) -> PerKind<Count> {
  PerKind { trolleys, shelves, buckets }
}

pub fn party_at(
  name: Str,
  role: Role,
  latitude: Latitude,
  stock: PerKind<Count> = equipment.nothing,
) -> Party {
  Party {
    id: 0,
    name,
    role,
    place: Place { town: "Polder", latitude, longitude: 4.7 },
    working_stock: stock,
  }
}

pub fn slip_of(
  date: Date,
  movement: Movement,
  sent: PerKind<Count>,
  disputed: PerKind<Count> = equipment.nothing,
) -> Slip {
  lines = equipment.per_kind(kind => Line { count: sent.of(kind), disputed: disputed.of(kind) })
  Slip { number: 0, date, movement, lines }
}

// Shelves and buckets keep their usual terms.
pub fn trolley_terms(
  start: Date,
  free_days: FreeDays,
  daily_rent: DailyRent,
  loss_price: LossPrice = 0,
) -> DatedTerms {
  DatedTerms {
    start,
    kinds: PerKind { ..usual_terms, trolleys: Terms { free_days, daily_rent, loss_price } },
  }
}

// Slip 1 gives the depot 100 trolleys, 200 shelves and 1,000 buckets.
pub fn small_book(opened: Date) -> Book {
  var book = Book()
  _ = book.add_party(party_at("Auction", :depot, 52.20))
  _ = book.add_party(party_at("Bloom Export", :buyer, 52.30, stock: counts(2, 0, 0)))
  _ = book.add_party(party_at("Green Roses", :grower, 52.35, stock: counts(12, 0, 30)))
  _ = book.add_slip(slip_of(opened, :purchase(depot), counts(100, 200, 1000)), opened)
  book
}

// Saves terms as if all nine of their figures had been typed.
pub fn set_terms(edit book: Book, terms: DatedTerms) {
  typed = equipment.per_kind(kind => {
    own = terms.kinds.of(kind)
    Amendment { free_days: own.free_days, daily_rent: own.daily_rent, loss_price: own.loss_price }
  })

  book.amend_terms(terms.start, typed)
}

pub fn close_next(edit book: Book, today: Date) {
  book.close_month(book.next_closing(today), today)
}

// The change is made on 1 March.
pub fn change_slip(edit book: Book, number: Int, change: fn(edit Slip)) {
  seen = copy book.slips[number - 1]
  var changed = copy seen
  change(edit changed)
  book.replace_slip(seen, changed, in_2027(3, 1))
}
