import icons { Icon }
import locale
import ../desk
import ../rules/invoices { Invoice, InvoiceLine }
import ../rules/payments { outstanding }
import ../words
import ./layout { Layout }

pub view InvoiceDetail(number: Int) at "/invoices/{number}" in Layout {
  if desk.current.invoice(number) is some(invoice) {
    <title>"{heading_of(invoice)} {number} · Return Book"</title>
    <PaperInvoice invoice={invoice}/>
    <Unpaid invoice={invoice}/>
  } else {
    <title>"Invoice {number} · Return Book"</title>
    <div class="empty">
      <h1>"There's no invoice {number}"</h1><a href="/invoices">"See all invoices"</a>
    </div>
  }
}

fn heading_of(invoice: Invoice) -> Text {
  if invoice.total() < 0 { "Credit note" } else { "Invoice" }
}

// This reads nothing but the invoice, so it's the same whenever it's printed.
view PaperInvoice(invoice: Invoice) {
  <header>
    <hgroup>
      <h1>"{heading_of(invoice)} {invoice.number}"</h1>
      <p>"For {words.month(invoice.month)} · dated {locale.date(invoice.date, :long)}"</p>
    </hgroup>
    <button class="ghost screen-only" on.click={Window.print()}>
      <Icon name={icons.printer}/>"Print"
    </button>
  </header>
  <article class="invoice">
    <p class="addressee">
      <a href="/parties/{invoice.bill.party}">{invoice.bill.name}</a>
      <span>{invoice.bill.town}</span>
    </p>
    <table>
      <thead>
        <tr>
          <th>"For"</th>
          <th class="number">"Quantity"</th>
          <th class="number">"Price"</th>
          <th class="number">"Amount"</th>
        </tr>
      </thead>
      <tbody>
        for index, line in invoice.bill.lines key index { <PaperLine line={line}/> }
      </tbody>
    </table>
    <p class="total">"Total {words.euros(invoice.total())}"</p>
  </article>
}

view PaperLine(line: InvoiceLine) {
  <tr>
    match line {
      :rent(kind, item_days, daily_rent) => {
        <td>"Rent"</td>
        <td class="number">{words.item_days(item_days, kind)}</td>
        <td class="number">{words.euros(daily_rent)}</td>
      }
      :loss(kind, slip, count, price) => {
        <td>"Loss on " <a href="/slips/{slip}">"slip {slip}"</a></td>
        <td class="number">{words.items(count, kind)}</td>
        <td class="number">{words.euros(price)}</td>
      }
      :adjustment(month, _) => {
        <td>"Adjustment for {words.month(month)}"</td>
        <td></td>
        <td></td>
      }
    }
    <td class="number">{words.euros(line.amount())}</td>
  </tr>
}

view Unpaid(invoice: Invoice) {
  live all = outstanding(invoice.bill.party, desk.current.invoices, desk.current.payments)

  if invoice.total() > 0
      and @all.first_where(it => it.invoice.number == invoice.number) is some(own) {
    <p class="unpaid screen-only">
      if own.unpaid == 0 { "This is paid." } else { "{words.euros(own.unpaid)} of this is unpaid." }
    </p>
  }
}
