// The ledger is compared with a slow model, which follows each item by itself, a day at a time.
import csv
import time { Date }
import ./equipment { Euros, Terms, per_kind }
import ./schedule { DatedTerms }
import ./slips { Line, Movement }
import ./spreadsheet { as_csv }
import ./standing { Period, rent_for }
import ./statement { charges_of }

type Who = Int where 1 <= it <= 3
type Few = Int where 0 <= it <= 5
type SomeDay = Int where 0 <= it <= 12
const last_day = 30
type AnyDay = Int where 0 <= it <= last_day

data Step {
  day: SomeDay,
  from: Who,
  to: Who?,
  counts: PerKind<(Few, Few, Few)>,
  settled_after: SomeDay?,
  void_if_5: Few,
}

data Item {
  holder: Int,
  slip: Int,
  issued: Int,
  // The day that it came, or last came back from a dispute.
  in_hand_since: Int,
  free_left: Int,
  frozen_by: Int? = none,
  paid_days: List<Int> = [],
}

data Model {
  items: List<Item> = [],
  // Each item that has left its holder for good, with the slip that it went on.
  gone: List<(Item, Int)> = [],
  charged: Map<(Int, Int), Int> = Map(),
}

// The model counts its days from this one.
const day_0 = 20_000

fn date(day: Int) -> Date { Date.from_day_number(day_0 + day) }

// Each kind's free days, and its daily rent in steps of 7 cents.
type Offer = PerKind<(Few, Few)>
type Changes = List<(AnyDay, Offer)> where it.size <= 5

// The changes are in the order that they were saved in.
data Offers { first: Offer, changes: Changes }

fn terms_in(offer: Offer, kind: Kind) -> Terms {
  Terms { free_days: offer.of(kind).0, daily_rent: Euros.units(offer.of(kind).1 * 7) }
}

fn Offers.on(self, day: Int, kind: Kind) -> Terms {
  for start in reverse 0..=day {
    if @changes.last_where(it => it.0 == start) is some((_, offer)) { return terms_in(offer, kind) }
  }

  terms_in(@first, kind)
}

fn Offers.saved(self) -> Schedule {
  var terms = Schedule(per_kind(kind => terms_in(@first, kind)))
  for (day, offer) in @changes {
    terms.put(DatedTerms { start: date(day), kinds: per_kind(kind => terms_in(offer, kind)) })
  }

  terms
}

fn slip_for(step: Step, number: Int) -> Slip {
  lines = per_kind(kind => {
    (agreed, arrived, stayed) = step.counts.of(kind)
    if step.to is none { return Line { count: agreed } }
    Line { count: agreed + arrived + stayed, disputed: arrived + stayed, arrived }
  })

  movement: Movement = if step.to is some(to) { :handover(step.from, to) } else { :loss(step.from) }
  settled_on = step.settled_after.map(days => date(step.day + days))
  Slip { number, date: date(step.day), movement, lines, settled_on, is_void: step.void_if_5 == 5 }
}

fn Model.charge(edit self, day: Int) {
  for edit item in @items {
    if item.frozen_by is not none { continue }
    if item.free_left > 0 {
      item.free_left -= 1
    } else {
      @charged.get_or_insert((item.holder, day), 0) += 1
      item.paid_days.push(day)
    }
  }
}

fn Model.add(edit self, count: Int, holder: Int, slip: Slip, day: Int, free_days: Int) {
  issued = slip.date.day_number() - day_0
  for _ in 0..count {
    @items.push(Item {
      holder,
      slip: slip.number,
      issued,
      in_hand_since: day,
      free_left: free_days,
    })
  }
}

fn Model.remove_oldest(edit self, holder: Int, frozen_by: Int?) -> Item? {
  @items.sort_by(item => (item.issued, item.slip, item.in_hand_since))
  @items.remove(
    try @items.find_where(item => item.holder == holder and item.frozen_by == frozen_by)
  )
}

// Returns false if the sender runs out.
fn Model.enter(edit self, slip: Slip, line: Line, day: Int, free_days: Int) -> Bool {
  if slip.movement.sender() is some(from) {
    for taken in 0..line.count {
      item = @remove_oldest(from, none) else return false
      if taken >= line.count - line.disputed {
        @items.push(Item { ..item, frozen_by: slip.number })
      } else {
        @gone.push((item, slip.number))
      }
    }
  }

  if slip.movement.receiver() is some(to) {
    @add(line.count - line.disputed, to, slip, day, free_days)
  }

  true
}

fn Model.settle(edit self, slip: Slip, line: Line, day: Int, free_days: Int) {
  :handover(from, to) = slip.movement else return
  for taken in 0..line.disputed {
    item = @remove_oldest(from, slip.number) else panic("it was frozen on the slip's day")
    if taken >= line.arrived {
      @items.push(Item { ..item, frozen_by: none, in_hand_since: day })
    } else {
      @gone.push((item, slip.number))
    }
  }

  @add(line.arrived, to, slip, day, free_days)
}

fn run_model(all: [Slip], kind: Kind, offers: Offers) -> Model? {
  var model = Model {}
  for day in 0..=last_day {
    model.charge(day)
    free_days = offers.on(day, kind).free_days
    for slip in all.filter(it => not it.is_void) {
      line = slip.lines.of(kind)
      if slip.date == date(day) and not model.enter(slip, line, day, free_days) { return none }
      if slip.settled_on == date(day) { model.settle(slip, line, day, free_days) }
    }
  }

  model
}

fn expect_same(pool: Pool, model: Model, party: Int) {
  held = pool.account(party)
  items = model.items.filter(item => item.holder == party)
  expect held.disputed() == items.count(item => item.frozen_by is not none)
  expect held.lots.flat_map(lot => List.filled(lot.count, (lot.issued - day_0, lot.slip)))
    == items.filter(item => item.frozen_by is none).map(item => (item.issued, item.slip)).sorted()
  for day in 0..=last_day {
    expect held.rent_days(day_0 + day - 1, day_0 + day) == (model.charged.get((party, day)) else 0)
  }
}

fn opening_slips() -> List<Slip> {
  List.filled_by(3, i => Slip {
    number: i + 1,
    date: date(0),
    movement: :purchase(i + 1),
    lines: per_kind(_ => Line { count: 12 }),
  })
}

test "the ledger agrees with following each item" (steps: List<Step>, offers: Offers) {
  set_time_limit(120s)
  terms = offers.saved()
  var accepted = opening_slips()
  for step in steps[..min(steps.size, 12)] {
    tried = accepted + [slip_for(step, accepted.size + 1)]
    if Kind.all.all(kind => run_model(tried, kind, offers) is not none) {
      accepted = tried
    } else {
      expect work_out(tried, terms) fails pool.Shortfall { .. }
    }
  }

  ledger = work_out(accepted, terms)
  for kind in Kind.all {
    model = run_model(accepted, kind, offers) else panic("the model accepted these")
    for party in 1..=3 {
      expect_same(ledger.of(kind), model, party)
      var due: Euros = 0
      for day in 1..=last_day {
        due += offers.on(day, kind).daily_rent * (model.charged.get((party, day)) else 0)
        period = Period { after: day_0, through: day_0 + day }
        expect rent_for(ledger.of(kind).account(party), :buyer, terms, kind, period) == due
      }
    }
  }
}

// The lines of a party's statement, as its file should have them, but for their numbers.
fn Model.statement(
  self,
  party: Int,
  kind: Kind,
  all: [Slip],
  today: Int,
  offers: Offers,
) -> List<Text> {
  gone = @gone.map(((item, slip)) => {
    (item, some(slip), if all[slip - 1].movement is :loss(_) { "lost" } else { "handed on" })
  })

  held = @items.map(item => {
    (item, item.frozen_by, if item.frozen_by is none { "still owed" } else { "in dispute" })
  })

  var lines = Map<(Text, Int, Text), (Int, Euros)>()
  for (item, slip, status) in (gone + held).filter(it => it.0.holder == party) {
    went = if slip is some(number) { "{all[number - 1].date},{number}" } else { "," }
    paid = item.paid_days.filter(day => day <= today)
    edit line =
      lines.get_or_insert(("{date(item.issued)},{item.slip},{went}", paid.size, status), (0, 0))
    line.0 += 1
    for day in paid { line.1 += offers.on(day, kind).daily_rent }
  }

  lines.map(((dates, days, status), (count, rent)) => {
    "{kind.title},{count},{dates},{days},{rent},{status}"
  })
}

// Some slips may be dated after `today`, as they can be in a backup from another time zone.
test "a statement has each item once, with what became of it and all that it cost" (
  steps: List<Step>,
  offers: Offers,
  today: AnyDay,
) {
  set_time_limit(120s)
  terms = offers.saved()
  var accepted = opening_slips()
  for step in steps[..min(steps.size, 12)] {
    tried = accepted + [slip_for(step, accepted.size + 1)]
    _ = work_out(tried, terms) catch _ { continue }
    accepted = tried
  }

  ledger = work_out(accepted, terms)
  models =
    per_kind(kind => run_model(accepted, kind, offers) else panic("these leave nobody short"))
  for party in 1..=3 {
    charges = charges_of(party, ledger, terms, day_0 + today)
    var expected = List<Text>()
    for kind in Kind.all {
      model = models.of(kind)
      received = (model.items + model.gone.map(it => it.0)).count(item => item.holder == party)
      expect charges.filter(it => it.equipment == kind.title).sum(it => it.count) == received
      expected.append(model.statement(party, kind, accepted, today, offers))
    }

    written = csv.rows(as_csv(charges), ',')[1..].map(cells => cells[1..].join(","))
    expect written.sorted() == expected.sorted()
  }
}
