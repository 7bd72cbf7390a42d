// Our details as they're typed in the form.
import unicode
import ../rules/book { Refusal }
import ../rules/our_details { DaysToPay, DetailLine, OurDetails, is_one_line }

pub data DetailsDraft { name: Text, address: Text, account: Text, days_to_pay: Text }

pub fn draft_of(details: OurDetails) -> DetailsDraft {
  DetailsDraft {
    name: details.name,
    address: details.address,
    account: details.account,
    days_to_pay: if details.days_to_pay is some(days) { "{days}" } else { "" },
  }
}

pub fn DetailsDraft.to_details(self) -> OurDetails {
  spec days = unicode.trim(@days_to_pay)
  claim succeeds
    == (fits(@name)
      and fits(@address)
      and fits(@account)
      and (days.is_empty() or (days.to_int() is some(count) and 0 <= count <= 365)))
  claim if succeeds {
    result.name == unicode.trim(@name)
      and result.address == unicode.trim(@address)
      and result.account == unicode.trim(@account)
      and if days.is_empty() {
        result.days_to_pay is none
      } else {
        result.days_to_pay == days.to_int()
      }
  }

  OurDetails {
    name: read_line(@name, "name"),
    address: read_line(@address, "address"),
    account: read_line(@account, "bank account"),
    days_to_pay: read_days(@days_to_pay),
  }
}

spec fn fits(typed: Str) -> Bool {
  unicode.trim(typed).char_count() <= 80 and is_one_line(unicode.trim(typed))
}

fn read_line(typed: Str, what: Str) -> DetailLine {
  DetailLine.of(unicode.trim(typed))
    else fail Refusal { reason: "Give our {what} as one line of at most 80 characters." }
}

fn read_days(typed: Str) -> DaysToPay? {
  trimmed = unicode.trim(typed)
  if trimmed.is_empty() { return none }
  if trimmed.to_int() is some(number) and DaysToPay.of(number) is some(days) { return days }
  fail Refusal { reason: "Give the days to pay as a whole number from 0 to 365." }
}
