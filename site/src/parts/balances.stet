// What one party has been invoiced and has paid, and the table of everyone's balance.
import fields
import icons { Icon }
import locale
import extra/data_table
import widgets/dialog
import ../desk
import ../forms/payment_form { PaymentForm }
import ../rules/equipment { Euros }
import ../rules/parties { Party, Role }
import ../rules/payments { Payment, balance_of }
import ../rules/postings { PartyId }
import ../words
import ./feedback { announce_saved, show_refusal }
import ./invoice_table { InvoicesOf }
import ./printout { PrintedWhole }
import ./tables { PlainTable }

pub view Billing(party: Party) {
  // The form keeps the party as it was when opened, so that a change from another tab is noticed.
  var paying: Party? = none
  live balance = balance_of(party.id, desk.current.invoices, desk.current.payments)
  live is_empty = not desk.current.has_invoice_or_payment(party.id)

  <section class="billing" class.screen-only={@is_empty}>
    <header>
      <hgroup>
        <h2>"Balance: {words.balance(@balance)}"</h2>
        if @is_empty { <p>"There are no invoices or payments yet."</p> }
      </hgroup>
      <button class="screen-only" on.click={@paying = party}>
        <Icon name={icons.euro}/>"Record a payment"
      </button>
    </header>
    <InvoicesOf party={party.id}/>
    <PaymentsOf party={party.id}/>
  </section>
  if @paying is some(seen) { <PaymentForm party={seen} on.close={@paying = none}/> }
}

view PaymentsOf(party: PartyId) {
  live own = desk.current.payments.filter(it => it.party == party)
  live columns = [
    data_table.column("date", "Date"),
    data_table.column("amount", "Amount"),
    data_table.column("is_void", "Status"),
    data_table.actions_column("Void", width: 80),
  ]
  live table = data_table.table(@own, it => "{it.number}", @columns, default_sort: "-date")

  if not @own.is_empty() {
    <div class="payments">
      <h3>"Payments"</h3>
      <PrintedWhole table={@table} cell={PaymentCell}>
        <PlainTable table={@table} label="Payments" cell={PaymentCell}/>
      </PrintedWhole>
    </div>
  }
}

view PaymentCell(payment: Payment, field: Text) {
  match field {
    "date" => "{locale.date(payment.date)}"
    "amount" => "{words.euros(payment.amount)}"
    "is_void" => <span class="badge" class.danger={payment.is_void}>
      if payment.is_void { "Void" } else { "Received" }
    </span>
    else => if not payment.is_void {
      <button class="small" aria-label="Void {described(payment)}" on.click={ask_to_void(payment)}>
        "Void"
      </button>
    }
  }
}

fn described(payment: Payment) -> Text {
  "the payment of {words.euros(payment.amount)} on {locale.date(payment.date, :long)}"
}

action ask_to_void(seen: Payment) {
  skip if running

  if not await dialog.confirm(
    "Void {described(seen)}?",
    detail: "It stays in the list, and no longer counts. This can't be undone.",
    accept: "Void the payment",
    is_destructive: true,
  ) {
    return
  }

  desk.void_payment(seen) catch e { return show_refusal(e.reason) }
  announce_saved("The payment is void.")
}

data BalanceRow { id: Int, name: Text, role: Role, balance: Euros }
BalanceRow is fields.Fields

pub view AllBalances() {
  live rows = desk.current.parties.filter(it => it.role.pays_rent).map(it => BalanceRow {
    id: it.id,
    name: it.name,
    role: it.role,
    balance: balance_of(it.id, desk.current.invoices, desk.current.payments),
  })

  live columns = [
    data_table.column("name", "Party", cell_class: "wrap"),
    data_table.column("balance", "Balance"),
  ]
  live table = data_table.table(@rows, row => "{row.id}", @columns, default_sort: "-balance")

  <section class="balances">
    <hgroup>
      <h2>"Balances"</h2><p>"Invoices less payments. Open a party to record a payment."</p>
    </hgroup>
    <PlainTable
      table={@table}
      label="Balances"
      cards={false}
      empty="There are no growers or buyers yet."
    >
      view cell(row, field) {
        match field {
          "name" => <a class="row-link dotted tone-{row.role.name}" href="/parties/{row.id}">
            {row.name}
          </a>
          else => "{words.balance(row.balance)}"
        }
      }
    </PlainTable>
  </section>
}
