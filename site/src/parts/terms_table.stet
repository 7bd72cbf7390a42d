// The table of all the terms that have been saved.
import locale
import extra/data_table
import ../desk
import ../rules/equipment { Kind }
import ../rules/schedule { DatedTerms, first_start }
import ../words
import ./feedback { announce_saved, show_refusal }
import ./tables { PlainTable }

fn columns() -> List<data_table.Column> {
  [data_table.column("start", "From")]
    + Kind.all.map(
      kind => data_table.column(kind.many, kind.title, cell_class: "wrap", has_data: false)
    )
    + [data_table.actions_column("Remove", width: 96)]
}

pub view TermsTable() {
  live table =
    data_table.table(desk.current.terms.sets, it => "{it.start}", columns(), default_sort: "-start")

  <PlainTable table={@table} label="Terms" class="dated-terms in-pane" cell={TermsCell}/>
}

view TermsCell(set: DatedTerms, field: Text) {
  match field {
    "start" => "{locale.date(set.start)}"
    "actions" => if set.start != first_start {
      <button
        class="small screen-only"
        aria-label="Remove the terms from {locale.date(set.start)}"
        on.click={remove(set)}
      >
        "Remove"
      </button>
    }
    else => for kind in Kind.all if field == kind.many {
      terms = set.kinds.of(kind)
      "{words.days(terms.free_days)} free, {words.euros(terms.daily_rent)} a day, {words.euros(terms.loss_price)} if lost"
    }
  }
}

fn remove(seen: DatedTerms) {
  desk.remove_terms(seen) catch e { return show_refusal(e.reason) }
  announce_saved("The terms are removed.")
}
