// New terms as they're typed in the form.
import ../rules/book { Refusal }
import ../rules/equipment {
  Amendment, DailyRent, Euros, FreeDays, Kind, LossPrice, PerKind, Terms, per_kind, price_limits,
  rent_limits,
}
import ./amounts { how_to_write, read_amount }

// What's in one field. `is_typed` is false while it only shows the figure that's in force.
pub data Entry<T> { value: T, is_typed: Bool = false }

fn Entry.follow(edit self, take in_force: Entry<T>) {
  if not @is_typed { self = in_force }
}

pub data KindDraft { free_days: Entry<FreeDays?>, daily_rent: Entry<Text>, loss_price: Entry<Text> }

pub data TermsDraft { kinds: PerKind<KindDraft> }

pub fn draft_of(in_force: PerKind<Terms>) -> TermsDraft {
  kinds = per_kind(kind => KindDraft {
    free_days: Entry { value: in_force.of(kind).free_days },
    daily_rent: Entry { value: "{in_force.of(kind).daily_rent}" },
    loss_price: Entry { value: "{in_force.of(kind).loss_price}" },
  })

  TermsDraft { kinds }
}

// Shows these terms in each field that hasn't been typed in.
pub fn TermsDraft.follow(edit self, in_force: PerKind<Terms>) {
  fresh = draft_of(in_force)
  for kind in Kind.all {
    edit own = @kinds.of(kind)
    own.free_days.follow(fresh.kinds.of(kind).free_days)
    own.daily_rent.follow(fresh.kinds.of(kind).daily_rent)
    own.loss_price.follow(fresh.kinds.of(kind).loss_price)
  }
}

pub fn TermsDraft.typed(self) -> PerKind<Amendment> {
  per_kind(kind => {
    own = @kinds.of(kind)
    Amendment {
      free_days: if own.free_days.is_typed { own.free_days.value } else { none },
      daily_rent: typed_rent(own.daily_rent, "Daily rent for a {kind.one}"),
      loss_price: typed_price(own.loss_price, "Loss price for a {kind.one}"),
    }
  })
}

fn typed_rent(entry: Entry<Text>, label: Str) -> DailyRent? {
  rent = try typed_amount(entry, label)
  DailyRent.of(rent) else fail Refusal { reason: "{label}: {rent_limits}" }
}

fn typed_price(entry: Entry<Text>, label: Str) -> LossPrice? {
  price = try typed_amount(entry, label)
  LossPrice.of(price) else fail Refusal { reason: "{label}: {price_limits}" }
}

fn typed_amount(entry: Entry<Text>, label: Str) -> Euros? {
  if not entry.is_typed { return none }
  read_amount(entry.value) else fail Refusal { reason: "{label}: {how_to_write}" }
}

pub fn TermsDraft.differs_from(self, in_force: PerKind<Terms>) -> Bool {
  Kind.all.any(kind => {
    (own, terms) = (@kinds.of(kind), in_force.of(kind))
    own.free_days.value != terms.free_days
      or read_amount(own.daily_rent.value) != terms.daily_rent
      or read_amount(own.loss_price.value) != terms.loss_price
  })
}
