import icons { Icon }
import locale
import ../desk
import ../rules/due_dates { due_date }
import ../rules/invoices { Invoice, InvoiceLine }
import ../rules/our_details { OurDetails }
import ../rules/payments { outstanding }
import ../words
import ./layout { Layout }

pub view InvoiceDetail(number: Int) at "/invoices/{number}" in Layout {
  if desk.current.invoice(number) is some(invoice) {
    <title>"{heading_of(invoice)} {number} · Return Book"</title>
    <PaperInvoice invoice={invoice} details={desk.current.details_on(invoice)}/>
    <Unpaid invoice={invoice}/>
  } else {
    <title>"Invoice {number} · Return Book"</title>
    <div class="empty">
      <h1>"There's no invoice {number}"</h1><a href="/invoices">"See all invoices"</a>
    </div>
  }
}

fn heading_of(invoice: Invoice) -> Text {
  if invoice.total() < 0 { "Credit note" } else { "Invoice" }
}

fn request_to_pay(invoice: Invoice, details: OurDetails) -> Text? {
  if invoice.total() <= 0 { return none }
  var parts = ""
  if due_date(invoice, details) is some(due) { parts.add(" by {locale.date(due, :long)}") }
  if not details.account.is_empty() { parts.add(" to {details.account}") }
  if parts.is_empty() { return none }
  "Please pay{parts}, quoting invoice {invoice.number}."
}

// This reads nothing but the invoice and the details that it was issued with, so it's the same
// whenever it's printed.
view PaperInvoice(invoice: Invoice, details: OurDetails) {
  <header>
    <hgroup>
      <h1>"{heading_of(invoice)} {invoice.number}"</h1>
      <p>"For {words.month(invoice.month)} · dated {locale.date(invoice.date, :long)}"</p>
    </hgroup>
    <button class="ghost screen-only" on.click={Window.print()}>
      <Icon name={icons.printer}/>"Print"
    </button>
  </header>
  <article class="invoice">
    if not details.name.is_empty() or not details.address.is_empty() {
      <p class="sender">
        if not details.name.is_empty() { <strong>{details.name}</strong> }
        if not details.address.is_empty() { <span>{details.address}</span> }
      </p>
    }
    <p class="addressee">
      <a href="/parties/{invoice.bill.party}">{invoice.bill.name}</a>
      <span>{invoice.bill.town}</span>
    </p>
    <table>
      <thead>
        <tr>
          <th>"For"</th>
          <th class="number">"Quantity"</th>
          <th class="number">"Price"</th>
          <th class="number">"Amount"</th>
        </tr>
      </thead>
      <tbody>
        for index, line in invoice.bill.lines key index { <PaperLine line={line}/> }
      </tbody>
    </table>
    <p class="total">"Total {words.euros(invoice.total())}"</p>
    if request_to_pay(invoice, details) is some(request) { <p class="request">{request}</p> }
  </article>
}

view PaperLine(line: InvoiceLine) {
  <tr>
    match line {
      :rent(kind, item_days, daily_rent) => {
        <td>"Rent"</td>
        <td class="number">{words.item_days(item_days, kind)}</td>
        <td class="number">{words.euros(daily_rent)}</td>
      }
      :loss(kind, slip, count, price) => {
        <td>"Loss on " <a href="/slips/{slip}">"slip {slip}"</a></td>
        <td class="number">{words.items(count, kind)}</td>
        <td class="number">{words.euros(price)}</td>
      }
      :adjustment(month, _) => {
        <td>"Adjustment for {words.month(month)}"</td>
        <td></td>
        <td></td>
      }
    }
    <td class="number">{words.euros(line.amount())}</td>
  </tr>
}

view Unpaid(invoice: Invoice) {
  live all = outstanding(invoice.bill.party, desk.current.invoices, desk.current.payments)

  if invoice.total() > 0
      and @all.first_where(it => it.invoice.number == invoice.number) is some(own) {
    <p class="unpaid screen-only">
      if own.unpaid == 0 { "This is paid." } else { "{words.euros(own.unpaid)} of this is unpaid." }
    </p>
  }
}
