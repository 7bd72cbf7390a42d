// When an invoice has to be paid. `details` are those that it was issued with.
import time { Date }
import ./equipment { Euros }
import ./invoices { Invoice, cents_in }
import ./our_details { OurDetails }
import ./payments { Payment, balance_of, outstanding }
import ./postings { PartyId }

// A credit note or an invoice for nothing has no due date.
pub fn due_date(invoice: Invoice, details: OurDetails) -> Date? {
  claim if result is some(due) {
    cents_in(invoice.bill.lines) > 0
      and details.days_to_pay == due.day_number() - invoice.date.day_number()
  }

  // The calendar ends with the year 9999.
  claim if cents_in(invoice.bill.lines) > 0 and invoice.date.year < 9999 {
    (result is none) == (details.days_to_pay is none)
  }

  days = try details.days_to_pay
  if invoice.total() <= 0 { return none }
  invoice.date.plus_days(days)
}

pub fn is_overdue(due: Date?, unpaid: Euros, today: Date) -> Bool {
  claim result == (unpaid > 0 and due is some(date) and today.day_number() > date.day_number())

  unpaid > 0 and today > (due else return false)
}

// Nobody is chased who owes nothing, or before they've had all of their days to pay.
pub proof fn nobody_is_wrongly_chased(
  party: PartyId,
  invoices: [Invoice],
  payments: [Payment],
  details: OurDetails,
  today: Date,
) {
  claim every it in outstanding(party, invoices, payments) {
    if is_overdue(due_date(it.invoice, details), it.unpaid, today) {
      balance_of(party, invoices, payments) > 0
        and details.days_to_pay is some(days)
        and today.day_number() - it.invoice.date.day_number() > days
    }
  }
}
