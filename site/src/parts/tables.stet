// What the tables have in common.
import fields
import extra/data_table { Table }

// A table with no toolbar. It has a footer only if there's more than one page.
pub view PlainTable<T: fields.Fields + Owned + Copy>(
  table: data_table.table<T>,
  label: Str,
  empty: Str = "",
  cards: Bool = true,
  cell: view(T, Text),
  ...Table,
) {
  <Table table={table} label={label} empty={empty} cards={cards} cell={cell} .../>
  if table.page_count > 1 { <data_table.Footer table={table}/> }
}
