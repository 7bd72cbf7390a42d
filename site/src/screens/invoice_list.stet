import widgets/dialog
import ../calendar
import ../desk
import ../parts/balances { AllBalances }
import ../parts/feedback { announce_saved, show_refusal }
import ../parts/invoice_table { AllInvoices }
import ../rules/book { Closing }
import ../rules/invoices { total_of }
import ../rules/unpriced { UnpricedLoss }
import ../words
import ./layout { Layout }

pub view InvoiceList() at "/invoices" in Layout {
  live open = desk.current.open_month()

  <title>"Invoices · Return Book"</title>
  <header>
    <hgroup>
      <h1>"Invoices"</h1>
      <p>
        if desk.current.closed_through is some(last) {
          "The book is closed through {words.month(last)}."
        } else {
          "No month has been closed yet."
        }
        if @open is some(month) and calendar.today <= month.last_day() {
          " {words.month(month)} can be closed once it's over."
        }
      </p>
    </hgroup>
    if @open is some(month) and calendar.today > month.last_day() {
      <button class="primary screen-only" on.click={close_next()}>
        "Close {words.month(month)}"
      </button>
    }
  </header>
  <AllInvoices/>
  <AllBalances/>
}

// `seen` is what the question is about, so a yes is refused if that has changed since.
action close_next() {
  skip if running

  seen = desk.current.next_closing(calendar.local_today()) catch e { return show_refusal(e.reason) }
  month = words.month(seen.month)
  if not await dialog.confirm(
    "Close {month}?",
    detail: warning_of(seen.unpriced) + summary_of(seen),
    accept: "Close the month",
    is_destructive: true,
  ) {
    return
  }

  desk.close_month(seen) catch e { return show_refusal(e.reason) }
  announce_saved("{month} is closed.")
}

// This comes first in the question, since a long list of totals has to be scrolled through.
fn warning_of(unpriced: [UnpricedLoss]) -> Text {
  if unpriced.is_empty() { return "" }
  named = unpriced.map(it => "{it.name}: {words.items(it.count, it.kind)} on slip {it.slip}")
  "Unpriced losses will never be billed unless you first set a price for their dates in Settings.\n\n{named.join("\n")}\n\n"
}

fn summary_of(closing: Closing) -> Text {
  if closing.bills.is_empty() { return "There's nothing to bill. Closing can't be undone." }
  totals = closing.bills.map(it => "{it.name}: {words.euros(total_of(it.lines))}")
  count = closing.bills.size.with_noun("invoice", "invoices")
  in_all = words.euros(closing.bills.sum(it => total_of(it.lines)))
  "This makes {count}, for {in_all} in all, and can't be undone.\n\n{totals.join("\n")}"
}
