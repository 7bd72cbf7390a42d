// The form in which a dispute is settled.
import time { Date }
import ../calendar
import ../desk
import ../parts/feedback { announce_saved }
import ../rules/book { Refusal }
import ../rules/equipment { Count, Kind, PerKind, per_kind }
import ../rules/slips { Line, Slip, Unsettled }
import ../words
import ./form_dialog { FormDialog }

fn settled(slip: Slip, arrived: PerKind<Count?>, date: Date?) -> Slip {
  if date is none { fail Refusal { reason: "Give the settlement a date." } }
  lines = per_kind(kind => {
    line = slip.lines.of(kind)
    if line.disputed == 0 { return line }
    if arrived.of(kind) is some(count) and count <= line.disputed {
      return Line { ..line, arrived: count }
    }

    fail Refusal { reason: "Say how many {kind.many} arrived, from 0 to {line.disputed}." }
  })

  Slip { ..slip, lines, settled_on: date }
}

pub view SettleForm(slip: Unsettled, on.close) {
  var arrived = PerKind<Count?> { trolleys: none, shelves: none, buckets: none }
  var opened_on = calendar.local_today()
  var date: Date? = @opened_on
  var problem = ""

  fn save() {
    desk.replace_slip(slip, settled(slip, @arrived, @date)) catch e {
      @problem = e.reason
      return
    }

    announce_saved("Slip {slip.number} is settled.")
    on.close()
  }

  <FormDialog
    title="Settle slip {slip.number}"
    button="Save settlement"
    problem={@problem}
    has_changes={@date != @opened_on or Kind.all.any(kind => @arrived.of(kind) is not none)}
    on.save={save()}
    on.close={on.close()}
  >
    <p>
      "Those that did arrive go to {words.receiver(slip, desk.current)}, and the rest stay with "
      "{words.sender(slip, desk.current)}. Nobody pays rent for the days in dispute."
    </p>
    <ArrivedField kind={:trolley} slip={slip} count={edit @arrived.trolleys}/>
    <ArrivedField kind={:shelf} slip={slip} count={edit @arrived.shelves}/>
    <ArrivedField kind={:bucket} slip={slip} count={edit @arrived.buckets}/>
    <label>"Settled on" <input type="date" value={edit @date}/></label>
  </FormDialog>
}

view ArrivedField(kind: Kind, slip: Slip, edit count: Count?) {
  disputed = slip.lines.of(kind).disputed

  if disputed > 0 {
    <label>
      "How many of the {words.items(disputed, kind)} arrived?"
      <input inputmode="numeric" value={edit @count}/>
    </label>
  }
}
