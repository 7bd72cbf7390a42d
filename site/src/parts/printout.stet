// A table that's in pages on screen, and whole on paper.
import browser
import fields
import extra/data_table

// A table may have thousands of lines, so they're drawn only while the page is being printed.
var is_printing = false

task follow_the_printer {
  window.on_beforeprint(_ => @is_printing = true)
  window.on_afterprint(_ => @is_printing = false)
}

// A browser may print before `Window.print` returns, so the lines are drawn before it's called.
pub action print() {
  skip if running

  @is_printing = true
  await next_draw()
  Window.print()
}

// The children are what the screen shows of the table.
pub view PrintedWhole<T: fields.Fields + Owned + Copy>(
  table: data_table.table<T>,
  empty: Str = "",
  cell: view(T, Text),
  children: view(),
) {
  <div class="stack screen-only">children()</div>
  if @is_printing { <AllLines table={table} empty={empty} cell={cell}/> }
}

// This keeps the screen's order, but not its page, search, filters or choice of columns.
view AllLines<T: fields.Fields + Owned + Copy>(
  table: data_table.table<T>,
  empty: Str,
  cell: view(T, Text),
) {
  live order = table.sorts.map(it => it.text()).join(",")
  live printed = table.all_columns.filter(it => not it.is_actions)

  // This table only sorts, so its rows need no ids.
  live whole = data_table.table(
    table.records,
    _ => "",
    table.all_columns,
    default_sort: @order,
    is_paged: false,
  )

  <div class="print-only">
    <table>
      <thead>
        <tr>
          for column in @printed key column.field {
            <th class.number={column.numeric}>{column.label}</th>
          }
        </tr>
      </thead>
      <tbody>
        for index, record in @whole.matching_rows() key index {
          <tr>
            for column in @printed key column.field {
              <td class.number={column.numeric}>cell(record, column.field)</td>
            }
          </tr>
        }
      </tbody>
    </table>
    if table.records.is_empty() { <p>{empty}</p> }
  </div>
}
