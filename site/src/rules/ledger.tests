// The ledger is compared with a slow model, which follows each item by itself, a day at a time.
import time { Date }
import ./equipment { per_kind }
import ./slips { Line, Movement }

type Who = Int where 1 <= it <= 3
type Few = Int where 0 <= it <= 5
type SomeDay = Int where 0 <= it <= 12
const last_day = 30

data Step {
  day: SomeDay,
  from: Who,
  to: Who?,
  counts: PerKind<(Few, Few, Few)>,
  settled_after: SomeDay?,
  void_if_5: Few,
}

data Item { holder: Int, slip: Int, issued: Int, free_left: Int, frozen_by: Int? = none }
data Model { items: List<Item> = [], charged: Map<(Int, Int), Int> = Map() }

fn date(day: Int) -> Date { Date.from_day_number(day) }

fn slip_for(step: Step, number: Int) -> Slip {
  lines = per_kind(kind => {
    (agreed, arrived, stayed) = step.counts.of(kind)
    if step.to is none { return Line { count: agreed } }
    Line { count: agreed + arrived + stayed, disputed: arrived + stayed, arrived }
  })

  movement: Movement = if step.to is some(to) { :handover(step.from, to) } else { :loss(step.from) }
  settled_on = step.settled_after.map(days => date(step.day + days))
  Slip { number, date: date(step.day), movement, lines, settled_on, is_void: step.void_if_5 == 5 }
}

fn Model.charge(edit self, day: Int) {
  for edit item in @items {
    if item.frozen_by is not none { continue }
    if item.free_left > 0 {
      item.free_left -= 1
    } else {
      @charged.get_or_insert((item.holder, day), 0) += 1
    }
  }
}

fn Model.add(edit self, count: Int, holder: Int, slip: Int, day: Int, free_days: Int) {
  for _ in 0..count {
    @items.push(Item { holder, slip, issued: day, free_left: free_days })
  }
}

fn Model.remove_oldest(edit self, holder: Int, frozen_by: Int?) -> Item? {
  @items.sort_by(item => (item.issued, item.slip))
  @items.remove(
    try @items.find_where(item => item.holder == holder and item.frozen_by == frozen_by)
  )
}

// Returns false if the sender runs out.
fn Model.enter(edit self, slip: Slip, line: Line, day: Int, free_days: Int) -> Bool {
  if slip.movement.sender() is some(from) {
    for taken in 0..line.count {
      item = @remove_oldest(from, none) else return false
      if taken >= line.count - line.disputed {
        @items.push(Item { ..item, frozen_by: slip.number })
      }
    }
  }

  if slip.movement.receiver() is some(to) {
    @add(line.count - line.disputed, to, slip.number, day, free_days)
  }

  true
}

fn Model.settle(edit self, slip: Slip, line: Line, day: Int, free_days: Int) {
  :handover(from, to) = slip.movement else return
  for taken in 0..line.disputed {
    item = @remove_oldest(from, slip.number) else panic("it was frozen on the slip's day")
    if taken >= line.arrived { @items.push(Item { ..item, frozen_by: none }) }
  }

  @add(line.arrived, to, slip.number, slip.date.day_number(), free_days)
}

fn run_model(all: [Slip], kind: Kind, free_days: Int) -> Model? {
  var model = Model {}
  for day in 0..=last_day {
    model.charge(day)
    for slip in all.filter(it => not it.is_void) {
      line = slip.lines.of(kind)
      if slip.date == date(day) and not model.enter(slip, line, day, free_days) { return none }
      if slip.settled_on == date(day) { model.settle(slip, line, day, free_days) }
    }
  }

  model
}

fn expect_same(pool: Pool, model: Model, party: Int) {
  held = pool.account(party)
  items = model.items.filter(item => item.holder == party)
  expect held.disputed() == items.count(item => item.frozen_by is not none)
  expect held.lots.flat_map(lot => List.filled(lot.count, (lot.issued, lot.slip)))
    == items.filter(item => item.frozen_by is none).map(item => (item.issued, item.slip)).sorted()
  for day in 0..=last_day {
    expect held.rent_days(day - 1, day) == (model.charged.get((party, day)) else 0)
  }
}

test "the ledger agrees with following each item" (steps: List<Step>, free_days: PerKind<Few>) {
  set_time_limit(120s)
  terms = per_kind(kind => Terms { free_days: free_days.of(kind), daily_rent: 1 })
  var accepted = List.filled_by(3, i => Slip {
    number: i + 1,
    date: date(0),
    movement: :purchase(i + 1),
    lines: per_kind(_ => Line { count: 12 }),
  })

  for step in steps[..min(steps.size, 12)] {
    tried = accepted + [slip_for(step, accepted.size + 1)]
    if Kind.all.all(kind => run_model(tried, kind, free_days.of(kind)) is not none) {
      accepted = tried
    } else {
      expect work_out(tried, terms) fails pool.Shortfall { .. }
    }
  }

  ledger = work_out(accepted, terms)
  for kind in Kind.all {
    model = run_model(accepted, kind, free_days.of(kind)) else panic("the model accepted these")
    for party in 1..=3 { expect_same(ledger.of(kind), model, party) }
  }
}
