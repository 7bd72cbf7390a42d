// A book in which Bos denies getting 8 of the 10 trolleys on slip 2. Kok has 6, and Groen lacks 20.
import time { Date }
import ../rules/book { Book }
import ../rules/places
import ../rules/schedule { first_start }
import ../rules/slips { Slip }
import ./dates { days_ago }
import ./fixtures { bos, counts, depot, kok, party_at, set_terms, slip_of, trolley_terms }

// A settlement finds that all 8 arrived.
pub fn bos_book(settled_on: Date? = none, later: [Slip] = []) -> Book {
  var book = Book()
  set_terms(edit book, trolley_terms(first_start, 3, 1))
  var parties = [
    party_at("Depot", :depot, 52.26),
    party_at("Bos", :buyer, 52.26),
    party_at("Kok", :buyer, 52.26),
    party_at("Groen", :grower, 52.29, stock: counts(20, 0, 0)),
  ]

  longitudes: List<places.Longitude> = [4.76, 4.56, 4.56, 4.58]
  for at, longitude in longitudes {
    parties[at].place.longitude = longitude
    _ = book.add_party(parties[at])
  }

  var disputed = slip_of(days_ago(9), :handover(depot, bos), counts(10, 0, 0), counts(8, 0, 0))
  disputed.settled_on = settled_on
  if settled_on is not none { disputed.lines.trolleys.arrived = 8 }
  first: List<Slip> = [
    slip_of(days_ago(28), :purchase(depot), counts(100, 0, 0)),
    disputed,
    slip_of(days_ago(7), :handover(depot, kok), counts(6, 0, 0)),
  ]

  // They're written on a computer whose clock is a year fast.
  for slip in first + later { _ = book.add_slip(slip, days_ago(-365)) }
  book
}
