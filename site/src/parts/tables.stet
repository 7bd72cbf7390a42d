// What the tables have in common.
import fields
import extra/data_table { Table }
import ../rules/equipment { Euros }
import ../words

// A table sorts and searches a row's fields, and not its cells. So where a cell has words of its
// own, its field is one of these. The table sorts by the value, and the search finds the words as
// well.
pub data Worded<T> { value: T, words: Text }

// The column for a Worded field. Its cell is asked for as "{field}.value", and should show the
// words.
pub fn worded_column(field: Str, label: Str, also_shows: List<Text> = []) -> data_table.Column {
  data_table.column("{field}.value", label, also_shows: also_shows + ["{field}.words"])
}

pub fn worded_euros(amount: Euros) -> Worded<Euros> {
  Worded { value: amount, words: words.euros(amount) }
}

pub fn worded_count(count: Int) -> Worded<Int> {
  Worded { value: count, words: words.number(count) }
}

// A slip's or an invoice's number.
pub fn worded_number(number: Int) -> Worded<Int> { Worded { value: number, words: "No. {number}" } }

// A table with no toolbar. It has a footer only if there's more than one page.
pub view PlainTable<T: fields.Fields + Owned + Copy>(
  table: data_table.table<T>,
  label: Str,
  empty: Str = "",
  cards: Bool = true,
  cell: view(T, Text),
  ...Table,
) {
  <Table table={table} label={label} empty={empty} cards={cards} cell={cell} .../>
  if table.page_count > 1 { <data_table.Footer table={table}/> }
}
