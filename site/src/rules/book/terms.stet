// How the book changes its terms, and how a closed month locks them.
part of book

// This is the only way to save terms. The figures that weren't typed come from the book and not
// from the form, which may have missed another tab's change.
pub fn Book.amend_terms(edit self, start: Date, typed: PerKind<Amendment>) {
  // On their starting date, new terms change only the figures that the clerk typed.
  claim if succeeds {
    every kind: Kind {
      was = (old @terms).on(start.day_number(), kind)
      now = @terms.on(start.day_number(), kind)
      now.free_days == (typed.of(kind).free_days else was.free_days)
        and now.daily_rent == (typed.of(kind).daily_rent else was.daily_rent)
        and now.loss_price == (typed.of(kind).loss_price else was.loss_price)
    }
  }

  claim every it in (old @terms).sets { it.start == start or @terms.sets.has(it) }
  claim succeeds
    == (start.day_number() >= schedule.first_start.day_number()
      and starts_after(start, old @closed_through))
  claim identical(self, Book { ..old self, terms: @terms })

  kinds = per_kind(kind => @terms.on(start.day_number(), kind).amended(typed.of(kind)))
  @put_terms(DatedTerms { start, kinds })
}

// The terms take the place of any that start on the same date.
fn Book.put_terms(edit self, terms: DatedTerms) {
  claim succeeds
    == (terms.first_day() >= schedule.first_start.day_number()
      and starts_after(terms.start, old @closed_through))
  claim identical(self, Book { ..old self, terms: @terms })
  claim if fails { identical(self, old self) }
  claim if succeeds {
    every it: DatedTerms {
      @terms.sets.has(it)
        == (it == terms or ((old @terms).sets.has(it) and it.start != terms.start))
    }
  }

  if terms.first_day() < schedule.first_start.day_number() {
    refuse("Terms can't start before 2000.")
  }

  @check_open(terms)
  @terms.put(terms)
}

// `seen` is the terms as the clerk last saw them.
pub fn Book.remove_terms(edit self, seen: DatedTerms) {
  claim succeeds
    == ((old @terms).sets.has(seen)
      and seen.start != schedule.first_start
      and starts_after(seen.start, old @closed_through))
  claim identical(self, Book { ..old self, terms: @terms })
  claim if fails { identical(self, old self) }
  claim if succeeds {
    every it: DatedTerms {
      @terms.sets.has(it) == ((old @terms).sets.has(it) and it != seen)
    }
  }

  at = @terms.sets.find(seen) else refuse("Those terms have been changed meanwhile.")
  if at == 0 { refuse("The first terms can't be removed.") }
  @check_open(seen)
  @terms.remove(at)
}

spec fn starts_after(start: Date, closed_through: Month?) -> Bool {
  last = closed_through else return true
  start.day_number() > days_of(last).through
}

fn Book.check_open(self, terms: DatedTerms) {
  if @closed_through is some(last) and terms.first_day() <= days_of(last).through {
    refuse("Terms that start in or before a closed month can't be added, replaced or removed.")
  }
}
