// How the book takes a payment, and voids one.
part of book

// `seen` is the party as the clerk last saw it, so that whoever has its id in another book isn't
// credited.
pub fn Book.add_payment(edit self, seen: Party, amount: Euros, date: Date, today: Date) {
  claim succeeds
    == ((old @parties).has(seen)
      and seen.role != :depot
      and 0 < amount <= 1_000_000_000
      and date.year >= 2000
      and date <= today)
  claim if fails { identical(self, old self) }
  claim identical(self, Book { ..old self, payments: @payments })
  claim if succeeds {
    @payments
      == old @payments
        + [Payment { number: (old @payments).size + 1, party: seen.id, date, amount }]
  }

  _ = @position_of(seen)
  if not seen.role.pays_rent { refuse("Only a grower or a buyer can make a payment.") }
  if amount <= 0 { refuse("A payment has to be above zero.") }
  paid = Paid.of(amount) else refuse("A payment can't be over €1,000,000,000.")
  if date.year < 2000 { refuse("A payment can't be dated before 2000.") }
  if date > today { refuse("A payment can't be dated after today.") }
  @payments.push(Payment { number: @payments.size + 1, party: seen.id, date, amount: paid })
}

pub fn Book.void_payment(edit self, seen: Payment) {
  claim succeeds == (old @payments).has(seen)
  claim if fails { identical(self, old self) }
  claim identical(self, Book { ..old self, payments: @payments })
  claim if succeeds and is_sound(old self) {
    @payments
      == (old @payments).map(it => if it == seen { Payment { ..it, is_void: true } } else { it })
  }

  at = @payments.find(seen) else refuse("That payment has been changed meanwhile.")
  @payments[at].is_void = true
}
