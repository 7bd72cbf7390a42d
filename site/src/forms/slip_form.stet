// The form in which a slip is written or corrected. Any screen can open it.
import icons { Icon }
import widgets/combobox { Combobox }
import ../calendar
import ../desk
import ../parts/feedback { announce_saved }
import ../parts/glyphs { Glyph }
import ../rules/equipment { Kind }
import ../rules/slips { Purpose }
import ../words
import ./form_dialog { FormDialog }
import ./slip_draft { DraftLine, SlipDraft, parties_matching }

var opened: SlipDraft? = none

pub fn open(draft: SlipDraft) { @opened = draft }

pub view NewSlipButton(from: Str = "") {
  <button class="primary" on.click={open(SlipDraft { date: calendar.local_today(), from })}>
    <Icon name={icons.plus}/>"New slip"
  </button>
}

pub view SlipDialog() {
  if @opened is some(first) { <SlipForm first={first} on.close={@opened = none}/> }
}

view SlipForm(first: SlipDraft, on.close) {
  var draft = first
  var problem = ""
  live title = if first.corrects is some(slip) {
    "Correct slip {slip.number}"
  } else {
    "Write a slip"
  }

  fn save() {
    number = record(@draft) catch e {
      @problem = e.reason
      return
    }

    announce_saved("Slip {number} is saved.")
    on.close()
  }

  <FormDialog
    title={@title}
    button="Save slip"
    problem={@problem}
    has_changes={@draft != first}
    on.save={save()}
    on.close={on.close()}
  >
    <div class="pair">
      <label>
        "What happened"
        <select value={edit @draft.purpose} disabled={first.corrects is not none}>
          for purpose in Purpose.all { <option value={purpose.name}>{purpose.title}</option> }
        </select>
      </label>
      <label>"Date" <input type="date" value={edit @draft.date}/></label>
      if @draft.purpose != :purchase { <PartyField label="From" name={edit @draft.from}/> }
      if @draft.purpose != :loss {
        <PartyField label="To" name={edit @draft.to} only_depots={@draft.purpose == :purchase}/>
      }
    </div>
    <div class="quantities">
      <div class="muted" aria-hidden="true">
        <span></span><span>"On the slip"</span>
        if @draft.purpose == :handover { <span>"Disputed"</span> }
      </div>
      <LineFields kind={:trolley} draft={@draft} line={edit @draft.lines.trolleys}/>
      <LineFields kind={:shelf} draft={@draft} line={edit @draft.lines.shelves}/>
      <LineFields kind={:bucket} draft={@draft} line={edit @draft.lines.buckets}/>
      if @draft.purpose == :handover {
        <small class="muted">
          "Under Disputed, put how many of those on the slip the other side denies getting."
        </small>
      }
    </div>
    <label>"Note" <input value={edit @draft.note}/></label>
  </FormDialog>
}

fn record(draft: SlipDraft) -> Int {
  slip = draft.to_slip(desk.current)
  seen = draft.corrects else return desk.add_slip(slip)
  desk.replace_slip(seen, slip)
  seen.number
}

view PartyField(label: Str, edit name: Text, only_depots: Bool = false) {
  live choices = desk.current.parties.filter(party => party.role == :depot or not only_depots)
  live matches = parties_matching(@name, @choices)

  <label>
    {label}
    <Combobox
      aria-label={label}
      text={@name}
      options={@matches}
      mode={:auto_highlight}
      placeholder="Type a name"
      on.input={@name = value}
      on.pick={@name = value.name}
    >
      view row(party) {
        <span class="dotted tone-{party.role.name}">{party.name}</span>
      }
    </Combobox>
  </label>
}

view LineFields(kind: Kind, draft: SlipDraft, edit line: DraftLine) {
  // Today's holding would mislead in a correction, since that slip has already come off it.
  live shows_holding = draft.purpose != :purchase and draft.corrects is none

  <div>
    <div class="headline">
      <Glyph kind={kind}/>
      <strong>{kind.title}</strong>
      if @shows_holding and desk.current.party_named(draft.from) is some(sender) {
        <small>"Has {words.number(desk.ledger.of(kind).agreed(sender.id))} now"</small>
      }
    </div>
    <input aria-label={kind.title} inputmode="numeric" placeholder="0" value={edit @line.count}/>
    if draft.purpose == :handover {
      <input
        aria-label="Disputed {kind.many}"
        inputmode="numeric"
        placeholder="0"
        value={edit @line.disputed}
      />
    }
  </div>
}
