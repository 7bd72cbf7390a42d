// How the book takes a slip, or a change to one.
part of book

// Gives the slip the next number.
pub fn Book.add_slip(edit self, slip: Slip, today: Date) -> Int {
  spec wanted = old @slips + [Slip { ..slip, number: (old @slips).size + 1 }]
  claim if is_sound(old self) {
    succeeds
      == (makes_sense(slip, old @parties)
        and is_dated_by(slip, today)
        and leaves_nobody_short(wanted))
  }

  claim identical(self, Book { ..old self, slips: @slips })
  claim if fails { identical(self, old self) }
  claim if succeeds {
    identical(@slips, old @slips + [Slip { ..slip, number: result }])
  }

  numbered = Slip { ..slip, number: @slips.size + 1 }
  check_not_after(numbered, today)
  @check_slip(numbered)
  @check_nobody_short(@slips + [numbered], numbered.number)
  @slips.push(numbered)
  @slips.size
}

// Corrects, settles or voids a slip. `seen` is the slip as the clerk last saw it, so that a change
// from another tab isn't written over.
pub fn Book.replace_slip(edit self, seen: Slip, changed: Slip, today: Date) {
  spec wanted = (old @slips).map(it => if it.number == seen.number {
    Slip { ..changed, number: it.number }
  } else {
    it
  })

  claim if is_sound(old self) {
    succeeds
      == ((old @slips).has(seen)
        and makes_sense(changed, old @parties)
        and (changed.is_void or is_dated_by(changed, today))
        and leaves_nobody_short(wanted))
  }

  claim identical(self, Book { ..old self, slips: @slips })
  claim if fails { identical(self, old self) }
  claim if succeeds and is_sound(old self) { identical(@slips, wanted) }

  if @slip(seen.number) != seen {
    refuse("Slip {seen.number} has been changed meanwhile. Please open it again.")
  }

  numbered = Slip { ..changed, number: seen.number }
  if not numbered.is_void { check_not_after(numbered, today) }
  @check_slip(numbered)
  var tried = copy @slips
  tried[seen.number - 1] = numbered
  @check_nobody_short(tried, seen.number)
  @slips = tried
}

fn check_not_after(slip: Slip, today: Date) {
  claim succeeds == is_dated_by(slip, today)

  if slip.date > today { refuse("A slip can't be dated after today.") }
  if slip.settled_on is some(date) and date > today {
    refuse("A settlement can't be dated after today.")
  }
}

fn Book.check_slip(self, slip: Slip) {
  claim if @parties.all_distinct(it => it.id) { succeeds == makes_sense(slip, @parties) }

  for id in [slip.movement.sender(), slip.movement.receiver()] {
    if id is some(named) and @party(named) is none {
      refuse("A party on the slip isn't in the book.")
    }
  }

  match slip.movement {
    :handover(from, to) => if from == to { refuse("A handover needs two different parties.") }
    :purchase(to) => if @party(to)?.role != :depot { refuse("New equipment goes to a depot.") }
    :loss(_) => {}
  }

  if slip.date.year < 2000 { refuse("A slip can't be dated before 2000.") }
  if Kind.all.all(kind => slip.lines.of(kind).count == 0) { refuse("Give at least one quantity.") }
  if slip.has_dispute() and slip.movement is not :handover(_, _) {
    refuse("Only a handover can be disputed.")
  }

  if slip.settled_on is some(date) and date < slip.date {
    refuse("A dispute can't be settled before the date of its slip.")
  }
}

// A change to one slip may leave a party short on another, which the refusal then names.
fn Book.check_nobody_short(self, tried: [Slip], changed: Int?) {
  claim succeeds == leaves_nobody_short(tried)

  _ = ledger.work_out(tried, @terms) catch short {
    name = @name_of(short.party)
    held = short.held.with_noun("undisputed {short.kind.one}", "undisputed {short.kind.many}")
    if short.slip == changed {
      refuse("{name} had {held} at that point, and this slip takes {short.wanted}.")
    }

    refuse("That would leave {name} with {held} for slip {short.slip}, which takes {short.wanted}.")
  }
}
