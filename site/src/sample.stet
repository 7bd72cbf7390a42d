// Six made-up weeks of trade, which end today, for a first visit to look round in.
import time { Date }
import ./rules/book { Book, is_sound }
import ./rules/equipment { Count, PerKind }
import ./rules/parties { Party, Role }
import ./rules/postings { PartyId }
import ./rules/slips { Line, Movement, Slip }
import ./towns

const days_of_trade = 42

// A clock that's been reset may say 1970 or 2000, and no slip can be dated before 2000.
const earliest_end = Date.of(2000, 3, 1) else panic("that's a date")

// A trader fetches `load` trolleys every `interval` days, and returns each load `lag` days later.
table Trader | title: Str | role: Role | town: Str | depot: Int | load: Int | interval: Int
    | lag: Int | stock: Int {
  spaarne   | "Spaarne Bloemen"    | :buyer  | "Haarlem"          | 1 | 9  | 5  | 12 | 4
  mokum     | "Mokum Boeketten"    | :buyer  | "Amsterdam"        | 1 | 14 | 4  | 3  | 14
  meerzicht | "Meerzicht Export"   | :buyer  | "Zoetermeer"       | 2 | 12 | 6  | 19 | 10
  maasstad  | "Maasstad Flora"     | :buyer  | "Vlaardingen"      | 2 | 5  | 9  | 40 | 6
  gouwe     | "De Gouwe Tuin"      | :buyer  | "Gouda"            | 1 | 7  | 8  | 11 | 2
  duinrand  | "Duinrand Tulpen"    | :grower | "Hillegom"         | 3 | 8  | 5  | 4  | 20
  rotte     | "Rozen aan de Rotte" | :grower | "Bleiswijk"        | 2 | 10 | 4  | 5  | 28
  veen      | "Kwekerij Het Veen"  | :grower | "Boskoop"          | 3 | 4  | 7  | 9  | 18
  braassem  | "Braassem Fresia"    | :grower | "Roelofarendsveen" | 1 | 6  | 10 | 6  | 6
}

pub fn sample_book(today: Date) -> Book {
  claim is_sound(result)

  fill_book(max(today, earliest_end)) catch e { panic("the sample breaks a rule: {e.reason}") }
}

fn fill_book(today: Date) -> Book {
  var book = Book(), slips = List<Slip>()
  for (town, trolleys) in [("Aalsmeer", 140), ("Naaldwijk", 130), ("Rijnsburg", 50)] {
    depot = book.add_party(party("{town} depot", :depot, town, 0))
    slips.push(slip(today, days_of_trade + 1, :purchase(depot), trolleys, note: "Opening stock"))
  }

  for trader in Trader.all {
    _ = book.add_party(party(trader.title, trader.role, trader.town, trader.stock))
    slips.append(regular_trips(trader, today))
  }

  for each in (slips + mishaps(today)).sorted_by(it => it.date) { _ = book.add_slip(each, today) }
  book.is_sample = true
  book
}

// The three depots are added first.
fn Trader.id(self) -> PartyId { Int(self) + 4 }

fn regular_trips(trader: Trader, today: Date) -> List<Slip> {
  var trips = List<Slip>(), ago = days_of_trade
  while ago >= 0 {
    trips.push(slip(today, ago, :handover(trader.depot, trader.id()), trader.load))
    if ago >= trader.lag {
      trips.push(slip(today, ago - trader.lag, :handover(trader.id(), trader.depot), trader.load))
    }

    ago -= trader.interval
  }

  trips
}

fn mishaps(today: Date) -> List<Slip> {
  var short = slip(
    today,
    9,
    :handover(2, Trader.meerzicht.id()),
    8,
    note: "The driver signed for five trolleys, not eight.",
  )
  short.lines.trolleys.disputed = 3
  short.lines.shelves.disputed = 9

  var uncounted =
    slip(today, 3, :handover(Trader.spaarne.id(), 1), 3, note: "Left at the dock after hours.")
  uncounted.lines.buckets.disputed = 24

  [short, uncounted, slip(today, 16, :loss(Trader.maasstad.id()), 2, note: "Fell off a tail lift.")]
}

// A trolley goes out with three shelves, and from 8 to 16 buckets so that the loads differ.
fn loaded(trolleys: Int) -> PerKind<Count> {
  PerKind { trolleys, shelves: trolleys * 3, buckets: trolleys * (16 - trolleys % 5 * 2) }
}

fn party(name: Str, role: Role, town: Str, stock: Int) -> Party {
  place = towns.find(town) else panic("the sample's towns are listed")
  Party { id: 0, name, role, place, working_stock: loaded(stock) }
}

fn slip(today: Date, ago: Int, movement: Movement, trolleys: Int, note: Str = "") -> Slip {
  date = today.plus_days(-ago) else panic("the calendar goes back that far")
  lines = equipment.per_kind(kind => Line { count: loaded(trolleys).of(kind) })
  Slip { number: 0, date, movement, lines, note }
}
