// Reads an amount of money as it's typed, in the same way in every language.
import unicode
import ../rules/equipment { Euros }
import ./respelling { respelled }

pub const how_to_write =
  "Write the amount as 1250 or 1250.50, or with its thousands as 1,250.00 or 1.250,00."

pub fn read_amount(typed: Str) -> Euros? {
  plain = respelled(typed)

  // This sees to the marks, and leaves whatever is before and after the figure to `Euros.read`.
  (sign, unsigned) = unicode.split_prefix_where(unicode.trim(plain), it => it is '+' | '-')
  (figure, rest) = unicode.split_prefix_where(unsigned, it => it is '0'..='9' | '.' | ',')
  Euros.read("{sign}{try with_only_a_point(figure)}{rest}")
}

fn with_only_a_point(figure: Str) -> Text? {
  at = figure.bytes.find_last_where(it => not it.is_digit()) else return figure
  (mark, before, after) = (figure[at], figure[..at], figure[at + 1..])
  if after.size <= 2 {
    return "{try ungrouped(before, if mark == '.' { "," } else { "." })}.{after}"
  }

  // A lone mark before three digits could mean either thousands or decimals.
  if not before.has(mark) { return none }
  ungrouped(figure, figure[at..at + 1])
}

// The digits of a whole number, whose thousands may be set apart by `mark`.
fn ungrouped(whole: Str, mark: Str) -> Text? {
  groups = whole.split_text(mark).list()
  if groups.any(group => not group.bytes.all(it => it.is_digit())) { return none }
  is_in_threes =
    1 <= groups[0].size <= 3 and not whole.starts_with("0") and groups[1..].all(it => it.size == 3)
  if groups.size == 1 or is_in_threes { groups.join("") } else { none }
}
