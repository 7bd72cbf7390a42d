// The form in which a payment is recorded.
import time { Date }
import ../desk
import ../rules/book { Refusal }
import ../rules/equipment { Euros }
import ../rules/parties { Party }
import ./form_dialog { FormDialog }

pub view PaymentForm(party: Party, on.close) {
  var amount: Euros? = none
  var opened_on = desk.local_today()
  var date: Date? = @opened_on
  var problem = ""

  fn save() {
    record(party, @amount, @date) catch e {
      @problem = e.reason
      return
    }

    desk.announce_saved("The payment is saved.")
    on.close()
  }

  <FormDialog
    title="Payment from {party.name}"
    button="Save payment"
    problem={@problem}
    has_changes={@amount is not none or @date != @opened_on}
    on.save={save()}
    on.close={on.close()}
  >
    <div class="pair">
      <label>"Amount in €" <input inputmode="decimal" value={edit @amount}/></label>
      <label>"Paid on" <input type="date" value={edit @date}/></label>
    </div>
  </FormDialog>
}

fn record(party: Party, amount: Euros?, date: Date?) {
  paid = amount else fail Refusal { reason: "Give the payment an amount." }
  paid_on = date else fail Refusal { reason: "Give the payment a date." }
  desk.add_payment(party, paid, paid_on)
}
