// The losses that a closing won't bill, since they have no price.
import ./equipment { Count, Kind }
import ./invoices { Month }
import ./parties { Party }
import ./schedule { Schedule }
import ./slips { Slip }

// One kind on one loss slip. `name` is the party's.
pub data UnpricedLoss { name: Text, count: Count, kind: Kind, slip: Int }

// The list has each of the month's unpriced losses, and nothing else.
pub spec fn are_the_unpriced(
  named: [UnpricedLoss],
  month: Month,
  slips: [Slip],
  parties: [Party],
  terms: Schedule,
) -> Bool {
  (every slip in slips {
    every party in parties {
      every kind: Kind {
        not is_unpriced(slip, party, kind, month, terms) or named.has(loss_of(slip, party, kind))
      }
    }
  })
    and every loss in named {
      any slip in slips {
        any party in parties {
          is_unpriced(slip, party, loss.kind, month, terms)
            and loss == loss_of(slip, party, loss.kind)
        }
      }
    }
}

spec fn is_unpriced(slip: Slip, party: Party, kind: Kind, month: Month, terms: Schedule) -> Bool {
  slip.movement == :loss(party.id)
    and party.role is :grower | :buyer
    and not slip.is_void
    and slip.date.year_month() == month
    and slip.lines.of(kind).count > 0
    and terms.on(slip.date.day_number(), kind).loss_price == 0
}

spec fn loss_of(slip: Slip, party: Party, kind: Kind) -> UnpricedLoss {
  UnpricedLoss { name: party.name, count: slip.lines.of(kind).count, kind, slip: slip.number }
}
