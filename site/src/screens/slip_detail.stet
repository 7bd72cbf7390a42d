import icons { Icon }
import ../desk
import ../parts/paper_slip { PaperSlip }
import ../rules/equipment { Kind }
import ../rules/parties { Party }
import ../words
import ./layout { Layout }

pub view SlipDetail(number: Int) at "/slips/{number}" in Layout {
  <title>"Slip {number} · Return Book"</title>
  if desk.current.slip(number) is some(slip) {
    <header class="screen-only">
      <h1>"Slip {number}"</h1>
      <div class="row">
        <button class="ghost" on.click={Window.print()}><Icon name={icons.printer}/>"Print"</button>
      </div>
    </header>
    <div class="columns">
      <div class="wide"><PaperSlip slip={slip}/></div>
      <aside class="stack screen-only">
        if slip.movement.sender() is some(id) and desk.current.party(id) is some(sender) {
          if sender.role.pays_rent and not slip.is_void {
            <Matches number={number} sender={sender}/>
          }
        }
      </aside>
    </div>
  } else {
    <div class="empty"><h1>"There's no slip {number}"</h1><a href="/slips">"See all slips"</a></div>
  }
}

view Matches(number: Int, sender: Party) {
  <h2>"Matched to"</h2>
  <p class="muted">"These were the oldest issues that {sender.name} still owed."</p>
  <ul class="list matches">
    for kind in Kind.all {
      account = desk.ledger.of(kind).account(sender.id)
      for index, matched in account.returns.filter(it => it.slip == number) key index {
        <li>
          <div>
            "{words.items(matched.lot.count, kind)} "
            if matched.was_disputed { "(disputed) " }
            <small>
              "Issued {words.date(matched.lot.issued)}, kept {words.days(matched.day - matched.lot.issued)} "
            </small>
          </div>
          <a href="/slips/{matched.lot.slip}">"No. {matched.lot.slip}"</a>
        </li>
      }
    }
  </ul>
}
