// The ledger is compared with a slow model, which follows each item by itself, a day at a time.
import csv
import time { Date }
import ./equipment { Euros, per_kind }
import ./slips { Line, Movement }
import ./statement { as_csv, charges_of }

type Who = Int where 1 <= it <= 3
type Few = Int where 0 <= it <= 5
type SomeDay = Int where 0 <= it <= 12
const last_day = 30
type AnyDay = Int where 0 <= it <= last_day

data Step {
  day: SomeDay,
  from: Who,
  to: Who?,
  counts: PerKind<(Few, Few, Few)>,
  settled_after: SomeDay?,
  void_if_5: Few,
}

data Item {
  holder: Int,
  slip: Int,
  issued: Int,
  // The day that it came, or last came back from a dispute.
  in_hand_since: Int,
  free_left: Int,
  frozen_by: Int? = none,
  paid_days: List<Int> = [],
}

data Model {
  items: List<Item> = [],
  // Each item that has left its holder for good, with the slip that it went on.
  gone: List<(Item, Int)> = [],
  charged: Map<(Int, Int), Int> = Map(),
}

fn date(day: Int) -> Date { Date.from_day_number(day) }

fn slip_for(step: Step, number: Int) -> Slip {
  lines = per_kind(kind => {
    (agreed, arrived, stayed) = step.counts.of(kind)
    if step.to is none { return Line { count: agreed } }
    Line { count: agreed + arrived + stayed, disputed: arrived + stayed, arrived }
  })

  movement: Movement = if step.to is some(to) { :handover(step.from, to) } else { :loss(step.from) }
  settled_on = step.settled_after.map(days => date(step.day + days))
  Slip { number, date: date(step.day), movement, lines, settled_on, is_void: step.void_if_5 == 5 }
}

fn Model.charge(edit self, day: Int) {
  for edit item in @items {
    if item.frozen_by is not none { continue }
    if item.free_left > 0 {
      item.free_left -= 1
    } else {
      @charged.get_or_insert((item.holder, day), 0) += 1
      item.paid_days.push(day)
    }
  }
}

fn Model.add(edit self, count: Int, holder: Int, slip: Slip, day: Int, free_days: Int) {
  issued = slip.date.day_number()
  for _ in 0..count {
    @items.push(Item {
      holder,
      slip: slip.number,
      issued,
      in_hand_since: day,
      free_left: free_days,
    })
  }
}

fn Model.remove_oldest(edit self, holder: Int, frozen_by: Int?) -> Item? {
  @items.sort_by(item => (item.issued, item.slip, item.in_hand_since))
  @items.remove(
    try @items.find_where(item => item.holder == holder and item.frozen_by == frozen_by)
  )
}

// Returns false if the sender runs out.
fn Model.enter(edit self, slip: Slip, line: Line, day: Int, free_days: Int) -> Bool {
  if slip.movement.sender() is some(from) {
    for taken in 0..line.count {
      item = @remove_oldest(from, none) else return false
      if taken >= line.count - line.disputed {
        @items.push(Item { ..item, frozen_by: slip.number })
      } else {
        @gone.push((item, slip.number))
      }
    }
  }

  if slip.movement.receiver() is some(to) {
    @add(line.count - line.disputed, to, slip, day, free_days)
  }

  true
}

fn Model.settle(edit self, slip: Slip, line: Line, day: Int, free_days: Int) {
  :handover(from, to) = slip.movement else return
  for taken in 0..line.disputed {
    item = @remove_oldest(from, slip.number) else panic("it was frozen on the slip's day")
    if taken >= line.arrived {
      @items.push(Item { ..item, frozen_by: none, in_hand_since: day })
    } else {
      @gone.push((item, slip.number))
    }
  }

  @add(line.arrived, to, slip, day, free_days)
}

fn run_model(all: [Slip], kind: Kind, free_days: Int) -> Model? {
  var model = Model {}
  for day in 0..=last_day {
    model.charge(day)
    for slip in all.filter(it => not it.is_void) {
      line = slip.lines.of(kind)
      if slip.date == date(day) and not model.enter(slip, line, day, free_days) { return none }
      if slip.settled_on == date(day) { model.settle(slip, line, day, free_days) }
    }
  }

  model
}

fn expect_same(pool: Pool, model: Model, party: Int) {
  held = pool.account(party)
  items = model.items.filter(item => item.holder == party)
  expect held.disputed() == items.count(item => item.frozen_by is not none)
  expect held.lots.flat_map(lot => List.filled(lot.count, (lot.issued, lot.slip)))
    == items.filter(item => item.frozen_by is none).map(item => (item.issued, item.slip)).sorted()
  for day in 0..=last_day {
    expect held.rent_days(day - 1, day) == (model.charged.get((party, day)) else 0)
  }
}

fn opening_slips() -> List<Slip> {
  List.filled_by(3, i => Slip {
    number: i + 1,
    date: date(0),
    movement: :purchase(i + 1),
    lines: per_kind(_ => Line { count: 12 }),
  })
}

test "the ledger agrees with following each item" (steps: List<Step>, free_days: PerKind<Few>) {
  set_time_limit(120s)
  terms = per_kind(kind => Terms { free_days: free_days.of(kind), daily_rent: 1 })
  var accepted = opening_slips()
  for step in steps[..min(steps.size, 12)] {
    tried = accepted + [slip_for(step, accepted.size + 1)]
    if Kind.all.all(kind => run_model(tried, kind, free_days.of(kind)) is not none) {
      accepted = tried
    } else {
      expect work_out(tried, terms) fails pool.Shortfall { .. }
    }
  }

  ledger = work_out(accepted, terms)
  for kind in Kind.all {
    model = run_model(accepted, kind, free_days.of(kind)) else panic("the model accepted these")
    for party in 1..=3 { expect_same(ledger.of(kind), model, party) }
  }
}

// The lines of a party's statement, as its file should have them, but for their numbers.
fn Model.statement(
  self,
  party: Int,
  kind: Kind,
  all: [Slip],
  today: Int,
  rent: Euros,
) -> List<Text> {
  gone = @gone.map(((item, slip)) => {
    (item, some(slip), if all[slip - 1].movement is :loss(_) { "lost" } else { "handed on" })
  })

  held = @items.map(item => {
    (item, item.frozen_by, if item.frozen_by is none { "still owed" } else { "in dispute" })
  })

  var counts = Map<(Text, Int, Text), Int>()
  for (item, slip, status) in (gone + held).filter(it => it.0.holder == party) {
    went = if slip is some(number) { "{all[number - 1].date},{number}" } else { "," }
    days = item.paid_days.count(day => day <= today)
    counts.get_or_insert(("{date(item.issued)},{item.slip},{went}", days, status), 0) += 1
  }

  counts.map(((dates, days, status), count) => {
    "{kind.title},{count},{dates},{days},{rent * (count * days)},{status}"
  })
}

// Some slips may be dated after `today`, as they can be in a backup from another time zone.
test "a statement has each item once, with what became of it and all that it cost" (
  steps: List<Step>,
  free_days: PerKind<Few>,
  today: AnyDay,
) {
  set_time_limit(120s)
  terms = per_kind(kind => Terms {
    free_days: free_days.of(kind),
    daily_rent: Euros.units(120 + Int(kind)),
  })

  var accepted = opening_slips()
  for step in steps[..min(steps.size, 12)] {
    tried = accepted + [slip_for(step, accepted.size + 1)]
    _ = work_out(tried, terms) catch _ { continue }
    accepted = tried
  }

  ledger = work_out(accepted, terms)
  models =
    per_kind(kind => run_model(accepted, kind, free_days.of(kind)) else panic("these balance"))
  for party in 1..=3 {
    charges = charges_of(party, ledger, terms, today)
    var expected = List<Text>()
    for kind in Kind.all {
      model = models.of(kind)
      received = (model.items + model.gone.map(it => it.0)).count(item => item.holder == party)
      expect charges.filter(it => it.equipment == kind.title).sum(it => it.count) == received
      expected.append(model.statement(party, kind, accepted, today, terms.of(kind).daily_rent))
    }

    written = csv.rows(as_csv(charges), ',')[1..].map(cells => cells[1..].join(","))
    expect written.sorted() == expected.sorted()
  }
}
