// The terms as they change over time. Each set holds from its starting date until the next one's.
import fields
import json { Json }
import time { Date }
import ./equipment { DailyRent, Kind, PerKind, Terms }
import ./lots { Day }

pub const first_start = Date.of(2000, 1, 1) else panic("that's a date")

pub data DatedTerms is Json { key start: Date, kinds: PerKind<Terms> }

pub DatedTerms is fields.Fields

pub fn DatedTerms.first_day(self) -> Day { @start.day_number() }

pub type Schedule { pub readonly sets: List<DatedTerms> }
  claim @sets.size > 0 and @sets[0].start == first_start
  // allow(slow-guard): a clerk types each set by hand, so there are few.
  claim every later in 0..@sets.size {
    every earlier in 0..later { @sets[earlier].first_day() < @sets[later].first_day() }
  }

pub Schedule is Json

pub fn Schedule.new(first: PerKind<Terms>) -> Schedule {
  claim every day: Day {
    every kind: Kind { result.on(day, kind) == first.of(kind) }
  }

  Schedule { sets: [DatedTerms { start: first_start, kinds: first }] }
}

// A clock that's been reset may ask about a day before 2000, which gets the first terms too.
pub fn Schedule.on(self, day: Day, kind: Kind) -> Terms {
  claim every at, set in @sets {
    if (at == 0 or set.first_day() <= day)
        and (at == @sets.size - 1 or day < @sets[at + 1].first_day()) {
      result == set.kinds.of(kind)
    }
  }

  @sets[@sets.find_last_where(it => it.first_day() <= day) else 0].kinds.of(kind)
}

// The terms take the place of any that start on the same date.
pub fn Schedule.put(edit self, terms: DatedTerms) {
  require terms.first_day() >= first_start.day_number()
  claim @sets.has(terms)
  claim every it in old @sets { it.start == terms.start or @sets.has(it) }
  claim every it in @sets { it == terms or (old @sets).has(it) }
  claim agree_before(terms.first_day(), old self, self)

  at = @sets.find_where(it => it.first_day() >= terms.first_day()) else @sets.size
  if @sets.get(at)?.start == terms.start { @sets[at] = terms } else { @sets.insert(at, terms) }
}

pub fn Schedule.remove(edit self, at: Int) {
  require 0 < at < @sets.size
  claim @sets == (old @sets).without(at)
  claim agree_before((old @sets)[at].first_day(), old self, self)

  _ = @sets.remove(at)
}

pub spec fn agree_before(limit: Day, these: Schedule, those: Schedule) -> Bool {
  every day in first_start.day_number()..limit {
    every kind: Kind { these.on(day, kind) == those.on(day, kind) }
  }
}

// The days after `after`, up to and including `through`, which all have the same rent.
pub data Stretch { after: Day, through: Day, daily_rent: DailyRent }

// Cuts the days after `after`, up to and including `through`, wherever new terms start.
pub fn Schedule.stretches(self, kind: Kind, after: Day, through: Day) -> List<Stretch> {
  claim covers(result, self, kind, after, through)

  var found = List<Stretch>(), reached = after
  for at, set in @sets {
    invariant reached >= after and covers(found, self, kind, after, reached)
    invariant reached == max(
      after,
      if at == 0 {
        after
      } else if at == @sets.size {
        through
      } else {
        min(through, @sets[at].first_day() - 1)
      },
    )

    end = if @sets.get(at + 1) is some(next) { min(through, next.first_day() - 1) } else { through }
    if end <= reached { continue }
    found.push(Stretch { after: reached, through: end, daily_rent: set.kinds.of(kind).daily_rent })
    reached = end
  }

  found
}

// Each of the days is in just one stretch, and that has the day's own rent.
pub spec fn covers(
  stretches: [Stretch],
  terms: Schedule,
  kind: Kind,
  after: Day,
  through: Day,
) -> Bool {
  last = stretches.last() else return through <= after
  after <= last.after < last.through
    and last.through == through
    and (every day in last.after + 1..=through {
      terms.on(day, kind).daily_rent == last.daily_rent
    })
    and covers(stretches[..stretches.size - 1], terms, kind, after, last.after)
}
