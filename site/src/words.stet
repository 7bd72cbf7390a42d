// How figures are written.
import locale
import ./rules/equipment { Euros, Kind }

pub fn euros(amount: Euros) -> Text { locale.money(amount, "EUR") }

pub fn number(count: Int) -> Text { locale.number(count) }

// A table is easier to read with its zeros left out.
pub fn number_or_dash(count: Int) -> Text {
  if count == 0 { "–" } else { number(count) }
}

pub fn items(count: Int, kind: Kind) -> Text {
  "{number(count)} {if count == 1 { kind.one } else { kind.many }}"
}

// As in "4 trolleys and 1 shelf".
pub fn load(count_of: fn(Kind) -> Int) -> Text {
  present = Kind.all.filter(kind => count_of(kind) > 0)
  locale.list(present.map(kind => items(count_of(kind), kind)))
}
