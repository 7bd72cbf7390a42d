// A slip as it looks on paper, ready to print and sign.
import locale
import ../desk
import ../rules/equipment { Kind }
import ../rules/postings { PartyId }
import ../rules/slips { Line, Slip }
import ../words
import ./glyphs { Glyph }

pub view PaperSlip(slip: Slip) {
  <article class="paper">
    <header>
      <div>
        <h2>{slip.movement.purpose().title}</h2>
        <p>"No. {slip.number} · {locale.date(slip.date, :long)}"</p>
      </div>
      <span class="stamp stamp-{slip.status().name}">{slip.status().title}</span>
    </header>
    <dl class="sides">
      if slip.movement.sender() is some(id) { <Side label="From" id={id}/> }
      if slip.movement.receiver() is some(id) { <Side label="To" id={id}/> }
    </dl>
    <ul>
      for kind in Kind.all if slip.lines.of(kind).count > 0 {
        <SlipLine kind={kind} line={slip.lines.of(kind)} is_settled={slip.settled_on is not none}/>
      }
    </ul>
    if not slip.note.is_empty() { <p class="note">{slip.note}</p> }
    if slip.settled_on is some(date) { <p>"Settled on {locale.date(date, :long)}."</p> }
    if slip.movement is :handover(_, _) {
      <div class="sides signatures"><span>"Handed over by"</span><span>"Received by"</span></div>
    }
  </article>
}

view Side(label: Str, id: PartyId) {
  party = desk.current.party(id) else return

  <div>
    <dt>{label}</dt>
    <dd>
      <a href="/parties/{id}">{party.name}</a>
      <small>"{party.role.title} in {party.place.town}"</small>
    </dd>
  </div>
}

view SlipLine(kind: Kind, line: Line, is_settled: Bool) {
  <li>
    <Glyph kind={kind}/>
    <strong>"{words.items(line.count, kind)} "</strong>
    if line.disputed > 0 {
      <span class="badge" class.warning={not is_settled}>
        "{words.number(line.disputed)} disputed"
        if is_settled { ", of which {words.number(line.arrived)} arrived" }
      </span>
    }
  </li>
}
