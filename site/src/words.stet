// How figures are written.
import locale
import time { Date, YearMonth }
import ./rules/book { Book }
import ./rules/equipment { Euros, Kind }
import ./rules/lots { Day }
import ./rules/slips { Slip }

pub fn euros(amount: Euros) -> Text { locale.money(amount, "EUR") }

pub fn balance(amount: Euros) -> Text {
  if amount < 0 { "{euros(-amount)} in credit" } else { euros(amount) }
}

pub fn number(count: Int) -> Text { locale.number(count) }

// A table is easier to read with its zeros left out.
pub fn number_or_dash(count: Int) -> Text {
  if count == 0 { "–" } else { number(count) }
}

pub fn items(count: Int, kind: Kind) -> Text {
  "{number(count)} {if count == 1 { kind.one } else { kind.many }}"
}

pub fn item_days(count: Int, kind: Kind) -> Text {
  "{number(count)} {kind.one}-{if count == 1 { "day" } else { "days" }}"
}

// As in "4 trolleys and 1 shelf".
pub fn load(count_of: fn(Kind) -> Int) -> Text {
  present = Kind.all.filter(kind => count_of(kind) > 0)
  locale.list(present.map(kind => items(count_of(kind), kind)))
}

pub fn sender(slip: Slip, book: Book) -> Text {
  book.name_of(slip.movement.sender() else return "New equipment")
}

pub fn receiver(slip: Slip, book: Book) -> Text {
  book.name_of(slip.movement.receiver() else return "Lost")
}

pub fn date(day: Day) -> Text { locale.date(Date.from_day_number(day)) }

pub fn month(shown: YearMonth) -> Text { locale.date(shown.first_day(), :month_and_year) }

pub fn days(count: Int) -> Text { count.with_noun("day", "days") }

pub fn kilometers(meters: Int) -> Text { "{locale.number(F64(meters) / 1000.0, decimals: 1)} km" }
