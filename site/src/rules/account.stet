// What one party holds of one kind of equipment, and the rent that it has run up.
import ./items { Denied, Holding, Item, copies, joined }
import ./lots {
  items_in, item_of, Day, Lot, Spell, count_items, days_in, earlier_rent, insert_all, insert_by_age,
  is_oldest_first, take_oldest, total,
}
import ./postings { Quantity, only_if }

part lemmas/account

pub type Way = agreed | disputed | lost

// A lot that a slip took from the party, with that slip and its day.
pub data Return { lot: Lot, slip: Int, day: Day, way: Way }

// Each item that the party has received is in just one of `lots`, `disputes` and `gone`.
pub type Account {
  // These are undisputed, and still with the party.
  pub readonly lots: List<Lot> = [],
  // The party says that it handed these on, and the other side says that it didn't. They stay in
  // its holding until that's settled, but they can't be handed on again, and their rent has
  // stopped.
  pub readonly disputes: List<Return> = [],
  // These were lost, or handed on for good.
  pub readonly gone: List<Return> = [],
  // What each slip was matched to when it was written. An item that came back from a dispute stays
  // here, and may be here again for a later slip, so this isn't a list to count items by.
  pub readonly returns: List<Return> = [],
}
  claim is_oldest_first(@lots)
  claim (every it in @disputes { it.way == :disputed })
    and every it in @gone { it.way != :disputed }
  // Wherever an item is now, it carries all the rent that it ran up until each slip took it.
  claim every after: Day {
    every through: Day {
      @returns.sum(it => item_days(it.lot, after, min(through, it.day)))
        == earlier_rent(@lots, after, through)
          + whole_rent(@disputes, after, through)
          + whole_rent(@gone, after, through)
    }
  }

pub fn Account.new() -> Account { Account {} }

pub fn Account.agreed(self) -> Int { count_items(@lots) }
pub fn Account.disputed(self) -> Int { @disputes.sum(it => it.lot.count) }

pub spec fn agreed_in(account: Account) -> Int { total(account.lots) }
pub spec fn disputed_in(account: Account) -> Int { account.disputes.sum(it => it.lot.count) }

pub spec fn received_in(account: Account) -> Int {
  agreed_in(account) + disputed_in(account) + account.gone.sum(it => it.lot.count)
}

pub spec fn holding_of(account: Account) -> Holding {
  Holding { in_hand: items_in(account.lots), in_dispute: denied_in(account.disputes) }
}

spec fn denied_in(disputes: [Return]) -> [Denied] {
  disputes.flat_map(it => copies(denial(it), it.lot.count))
}

spec fn denial(it: Return) -> Denied {
  Denied { item: item_of(it.lot), slip: it.slip, day: it.day }
}

// All the rent that some lots have cost, before and after any disputes, as items times days.
pub spec fn whole_rent(taken: [Return], after: Day, through: Day) -> Int {
  taken.sum(it => it.lot.count * days_in(it.lot.earlier, after, through))
    + taken.sum(it => item_days(it.lot, after, min(through, it.day)))
}

// How many items the party pays rent for on one day. The day of a return is still paid for.
pub spec fn charged_on(account: Account, day: Day) -> Int {
  lots.past_free_days_on(account.lots, day)
    + account.returns.sum(it => if it.lot.free_until < day <= it.day { it.lot.count } else { 0 })
}

pub spec fn has_no_return_after(account: Account, day: Day) -> Bool {
  every it in account.returns { it.day <= day }
}

// A change that's made on `today` leaves the rent so far as it was, and dates nothing later.
pub spec fn keeps_the_past(before: Account, after: Account, today: Day) -> Bool {
  (every day: Day {
    day > today or charged_on(after, day) == charged_on(before, day)
  }) and (has_no_return_after(after, today) or not has_no_return_after(before, today))
}

pub fn Account.receive(edit self, count: Quantity, slip: Int, issued: Day, free_until: Day) {
  claim agreed_in(self) == agreed_in(old self) + count
  claim identical(self, Account { ..old self, lots: @lots })
  claim holding_of(self)
    == items.after_getting(holding_of(old self), count, Item { slip, issued, free_until })
  claim every later: Day {
    charged_on(self, later) == charged_on(old self, later) + only_if(later > free_until, count)
  }

  if count == 0 { return }
  insert_by_age(edit @lots, Lot { slip, issued, free_until, count })
}

// Matches `count` items to the oldest lots, and stops their rent after `day`.
pub fn Account.hand_on(edit self, count: Int, slip: Int, day: Day, way: Way = :agreed) {
  proved require 0 <= count <= agreed_in(self)
  claim agreed_in(self) == agreed_in(old self) - count
  claim disputed_in(self) == disputed_in(old self) + only_if(way == :disputed, count)
  claim received_in(self) == received_in(old self)
  claim keeps_the_past(old self, self, day)
  claim holding_of(self)
    == if way == :disputed {
      items.after_disputing(holding_of(old self), count, slip, day)
    } else {
      items.after_giving(holding_of(old self), count)
    }

  claim every at in (old @returns).size..@returns.size {
    every left in @lots { @returns[at].lot.issued <= left.issued }
  }

  taken = take_oldest(edit @lots, count)
  matched = taken.map(lot => Return { lot, slip, day, way })
  proof lots.counts_its_items(taken)
  proof denies_each(taken, matched, slip, day)
  if way == :disputed { @disputes.extend(matched) } else { @gone.extend(matched) }
  @returns.extend(matched)
}

// Ends the dispute over a slip. The items that stayed here keep their ages, and whatever free days
// they had left when it began. Those that arrived went on the slip's own day, `sent_on`.
pub fn Account.settle(
  edit self,
  slip: Int,
  sent_on: Day,
  day: Day,
  arrived: Quantity,
  stayed: Quantity,
) {
  require sent_on <= day
  claim received_in(self) == received_in(old self)
  claim agreed_in(self) == agreed_in(old self) + stayed
  claim disputed_in(self) == disputed_in(old self) - arrived - stayed
  claim keeps_the_past(old self, self, day)
  claim holding_of(self) == items.after_settling(holding_of(old self), slip, day, arrived)

  var released = release(edit @disputes, slip, day)
  if count_items(released) != arrived + stayed { panic("a slip's dispute is settled all at once") }
  delivered = take_oldest(edit released, arrived)
  proof lots.counts_its_items(delivered)
  went = delivered.map(lot => Return { lot, slip, day: sent_on, way: :agreed })

  // Their rent had stopped when the dispute began, so all of it is earlier rent.
  prove every after: Day {
    every through: Day {
      whole_rent(went, after, through) == earlier_rent(delivered, after, through)
    }
  }

  @gone.extend(went)
  insert_all(edit @lots, released)
}

fn release(edit disputes: List<Return>, slip: Int, day: Day) -> List<Lot> {
  claim disputes == (old disputes).filter(it => it.slip != slip)
  claim total(result) == (old disputes).sum(it => it.lot.count) - disputes.sum(it => it.lot.count)
  claim denied_in(disputes) == denied_in(old disputes).filter(it => it.slip != slip)
  claim items_in(result) == joined(
    [],
    denied_in(old disputes).filter(it => it.slip == slip).map(it => items.resumed(it, day)),
  )
  claim is_oldest_first(result) and every lot in result { lot.free_until >= day }
  claim every after: Day {
    every through: Day {
      earlier_rent(result, after, through)
        == whole_rent(old disputes, after, through) - whole_rent(disputes, after, through)
    }
  }

  claim every earlier: Day {
    earlier > day or lots.past_free_days_on(result, earlier) == 0
  }

  resumed = disputes.filter(it => it.slip == slip).map(it => Lot {
    ..it.lot,
    free_until: day + max(0, it.lot.free_until - it.day),
    earlier: Frozen.of(Spell {
      after: it.lot.free_until,
      through: it.day,
      earlier: it.lot.earlier,
    }),
  })

  // The rent that the dispute stopped has become their latest spell.
  prove every after: Day {
    every through: Day {
      earlier_rent(resumed, after, through)
        == whole_rent(disputes.filter(it => it.slip == slip), after, through)
    }
  }

  proof splits_by_slip(disputes, slip)
  proof denials_split_by_slip(disputes, slip)
  proof resumes_each(disputes.filter(it => it.slip == slip), resumed, day)
  disputes.retain(it => it.slip != slip)
  var released = List<Lot>()
  insert_all(edit released, resumed)
  released
}

// The rent for the days after `after`, up to and including `through`, as items times days.
pub fn Account.rent_days(self, after: Day, through: Day) -> Int {
  claim result == charged_day_by_day(self, after, through)

  proof days_add_up(self, after, through)
  @lots.sum(lot => lot.rent_days(after, through))
    + @returns.sum(it => it.lot.rent_days(after, min(through, it.day)))
}

pub spec fn charged_day_by_day(account: Account, after: Day, through: Day) -> Int {
  decreases through - after

  if through <= after { return 0 }
  charged_day_by_day(account, after, through - 1) + charged_on(account, through)
}

pub spec fn item_days(lot: Lot, after: Day, through: Day) -> Int {
  lot.count * max(0, through - max(after, lot.free_until))
}
