// The form in which a payment is recorded.
import time { Date }
import ../calendar
import ../desk
import ../parts/feedback { announce_saved }
import ../rules/book { Refusal }
import ../rules/parties { Party }
import ./amounts { how_to_write, read_amount }
import ./form_dialog { FormDialog }

pub view PaymentForm(party: Party, on.close) {
  var amount = ""
  var opened_on = calendar.local_today()
  var date: Date? = @opened_on
  var problem = ""

  fn save() {
    record(party, @amount, @date) catch e {
      @problem = e.reason
      return
    }

    announce_saved("The payment is saved.")
    on.close()
  }

  <FormDialog
    title="Payment from {party.name}"
    button="Save payment"
    problem={@problem}
    has_changes={not @amount.is_blank() or @date != @opened_on}
    on.save={save()}
    on.close={on.close()}
  >
    <div class="pair">
      <label>"Amount in €" <input inputmode="decimal" value={edit @amount}/></label>
      <label>"Paid on" <input type="date" value={edit @date}/></label>
    </div>
  </FormDialog>
}

fn record(party: Party, amount: Str, date: Date?) {
  if amount.is_blank() { fail Refusal { reason: "Give the payment an amount." } }
  paid = read_amount(amount) else fail Refusal { reason: how_to_write }
  paid_on = date else fail Refusal { reason: "Give the payment a date." }
  desk.add_payment(party, paid, paid_on)
}
