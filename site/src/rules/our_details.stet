// Who an invoice is from, where the money goes and how soon.
import json { Json }

pub type DetailLine = Text where it.char_count() <= 80 and is_one_line(it)
pub type DaysToPay = Int where 0 <= it <= 365

pub data OurDetails is Json {
  name: DetailLine = "",
  address: DetailLine = "",
  account: DetailLine = "",
  days_to_pay: DaysToPay? = none,
}

// A field takes no line feed, but Unicode's other line breaks can be pasted into one.
pub fn is_one_line(text: Str) -> Bool {
  ["\n", "\u{b}", "\u{c}", "\r", "\u{85}", "\u{2028}", "\u{2029}"].all(it => not text.contains(it))
}
