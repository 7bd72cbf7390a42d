import icons { Icon }
import locale
import widgets/dialog
import ../desk
import ../forms/settle_form { SettleForm }
import ../forms/slip_draft { correction_of }
import ../forms/slip_form
import ../parts/feedback { show_refusal }
import ../parts/paper_slip { PaperSlip }
import ../rules/equipment { Kind }
import ../rules/parties { Party }
import ../rules/slips { Slip, Unsettled }
import ../words
import ./layout { Layout }

pub view SlipDetail(number: Int) at "/slips/{number}" in Layout {
  <title>"Slip {number} · Return Book"</title>
  if desk.current.slip(number) is some(slip) {
    <header class="screen-only">
      <h1>"Slip {number}"</h1>
      <div class="row">
        <button class="ghost" on.click={Window.print()}><Icon name={icons.printer}/>"Print"</button>
        if slip.is_void {
          <button on.click={change(slip, Slip { ..slip, is_void: false })}>"Reinstate"</button>
        } else {
          <button class="ghost" on.click={change(slip, Slip { ..slip, is_void: true })}>
            <Icon name={icons.ban}/>"Void"
          </button>
          <button on.click={slip_form.open(correction_of(slip, desk.current))}>
            <Icon name={icons.pencil}/>
            if slip.movement is :handover(_, _) { "Correct or dispute" } else { "Correct" }
          </button>
        }
      </div>
    </header>
    <div class="columns slip-page">
      <div class="wide"><PaperSlip slip={slip}/></div>
      <aside class="stack screen-only">
        <Dispute slip={slip}/>
        if slip.movement.sender() is some(id) and desk.current.party(id) is some(sender) {
          if sender.role.pays_rent and not slip.is_void {
            <Matches number={number} sender={sender}/>
          }
        }
      </aside>
    </div>
  } else {
    <div class="empty"><h1>"There's no slip {number}"</h1><a href="/slips">"See all slips"</a></div>
  }
}

fn change(seen: Slip, changed: Slip) {
  desk.replace_slip(seen, changed) catch e { show_refusal(e.reason) }
}

// `seen` is the slip that the question is about, so a yes is refused if it has changed since.
action reopen(seen: Slip) {
  skip if running

  settled_on = seen.settled_on else return
  arrived = Kind.all
    .filter(kind => seen.lines.of(kind).disputed > 0)
    .map(kind => words.items(seen.lines.of(kind).arrived, kind))
  finding = "found that {locale.list(arrived)} arrived"
  if await dialog.confirm(
    "Reopen the dispute on slip {seen.number}?",
    detail: "This erases the settlement of {locale.date(settled_on, :long)}, which {finding}.",
    accept: "Erase the settlement",
    is_destructive: true,
  ) {
    change(seen, seen.reopened())
  }
}

view Dispute(slip: Slip) {
  // The form keeps the slip as it was when opened, so that a change from another tab is noticed.
  var settling: Unsettled? = none

  if slip.status() == :disputed {
    <div class="card stack">
      <h2>"In dispute"</h2>
      <p>
        "{words.receiver(slip, desk.current)} denies getting "
        "{words.load(kind => slip.lines.of(kind).disputed)}."
      </p>
      <p class="muted">"Until that's settled, they earn no rent and can't be handed on."</p>
      <button class="primary" on.click={@settling = slip}>"Settle the dispute"</button>
    </div>
  } else if slip.status() == :settled {
    <div class="card stack">
      <p>"If the settlement was a mistake, you can take it back."</p>
      <button on.click={reopen(slip)}>"Reopen the dispute"</button>
    </div>
  }
  if @settling is some(seen) { <SettleForm slip={seen} on.close={@settling = none}/> }
}

view Matches(number: Int, sender: Party) {
  <h2>"Matched to"</h2>
  <p class="muted">"These were the oldest issues that {sender.name} still owed."</p>
  <ul class="list matches">
    for kind in Kind.all {
      account = desk.ledger.of(kind).account(sender.id)
      for index, matched in account.returns.filter(it => it.slip == number) key index {
        <li>
          <div>
            "{words.items(matched.lot.count, kind)} "
            if matched.way == :disputed { "(disputed) " }
            <small>
              "Issued {words.date(matched.lot.issued)}, kept {words.days(matched.day - matched.lot.issued)} "
            </small>
          </div>
          <a href="/slips/{matched.lot.slip}">"No. {matched.lot.slip}"</a>
        </li>
      }
    }
  </ul>
}
