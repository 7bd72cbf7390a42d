// The losses that a closing won't bill, since they have no price.
import ./equipment { Count, Kind }
import ./invoices { Month }
import ./parties { Party }
import ./schedule { Schedule }
import ./slips { Slip }

// One kind on one loss slip. `name` is the party's.
pub data UnpricedLoss { name: Text, count: Count, kind: Kind, slip: Int }

// They're in the order of their slips' numbers.
pub fn unpriced_in(
  month: Month,
  slips: [Slip],
  parties: [Party],
  terms: Schedule,
) -> List<UnpricedLoss> {
  claim are_the_unpriced(result, month, slips, parties, terms)

  var found = List<UnpricedLoss>()
  for at, slip in slips {
    invariant are_the_unpriced(found, month, slips[..at], parties, terms)

    found.append(unpriced_on(slip, month, parties, terms))
  }

  found
}

fn unpriced_on(slip: Slip, month: Month, parties: [Party], terms: Schedule) -> List<UnpricedLoss> {
  claim every loss: UnpricedLoss {
    result.has(loss) == is_unpriced(loss, slip, month, parties, terms)
  }

  if slip.is_void or slip.date.year_month() != month { return [] }
  var found = List<UnpricedLoss>()
  for at, party in parties {
    invariant every loss: UnpricedLoss {
      found.has(loss) == is_unpriced(loss, slip, month, parties[..at], terms)
    }

    if slip.movement != :loss(party.id) or not party.role.pays_rent { continue }
    for kind in Kind.all {
      count = slip.lines.of(kind).count
      if count > 0 and terms.on(slip.date.day_number(), kind).loss_price == 0 {
        found.push(UnpricedLoss { name: party.name, count, kind, slip: slip.number })
      }
    }
  }

  found
}

// The list has each of the month's unpriced losses, and nothing else.
pub spec fn are_the_unpriced(
  named: [UnpricedLoss],
  month: Month,
  slips: [Slip],
  parties: [Party],
  terms: Schedule,
) -> Bool {
  every loss: UnpricedLoss {
    named.has(loss) == any slip in slips { is_unpriced(loss, slip, month, parties, terms) }
  }
}

spec fn is_unpriced(
  loss: UnpricedLoss,
  slip: Slip,
  month: Month,
  parties: [Party],
  terms: Schedule,
) -> Bool {
  loss.slip == slip.number
    and 0 < loss.count == slip.lines.of(loss.kind).count
    and not slip.is_void
    and slip.date.year_month() == month
    and terms.on(slip.date.day_number(), loss.kind).loss_price == 0
    and any it in parties {
      slip.movement == :loss(it.id) and it.name == loss.name and it.role is :grower | :buyer
    }
}
