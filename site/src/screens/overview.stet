import locale
import ../calendar
import ../desk
import ../forms/slip_draft { SlipDraft }
import ../forms/slip_form { NewSlipButton }
import ../parts/ageing { Ageing }
import ../parts/fleet { FleetCard }
import ../rules/equipment { Euros, Kind }
import ../rules/standing { Period, all_days_to, one_day, rent_of }
import ../words
import ./handover_list
import ./layout { Layout }

pub view Overview() at "/" in Layout {
  live open_disputes = desk.current.slips.count(slip => slip.status() == :disputed)

  fn rent_from_all(period: Period) -> Euros {
    desk.current.parties.sum(party => rent_of(party, desk.ledger, desk.current.terms, period))
  }

  <title>"Overview · Return Book"</title>
  <header>
    <hgroup><h1>"Where everything is"</h1><p>{locale.date(calendar.today, :full)}</p></hgroup>
    <NewSlipButton/>
  </header>
  if desk.current.slips.is_empty() { <FirstSteps/> }
  <div class="columns fleet">
    for kind in Kind.all { <FleetCard kind={kind}/> }
  </div>
  <dl class="stats">
    <div>
      <dt>"Rent to date"</dt><dd>{words.euros(rent_from_all(all_days_to(calendar.day)))}</dd>
    </div>
    <div><dt>"Today's rent"</dt><dd>{words.euros(rent_from_all(one_day(calendar.day)))}</dd></div>
    <div>
      <dt>"In dispute"</dt>
      <dd><a href="/slips?only_disputed=true">{@open_disputes.with_noun("slip", "slips")}</a></dd>
    </div>
    <div>
      <dt>"Handovers would save"</dt>
      <dd><a href="/handovers">{words.kilometers(handover_list.saved_meters)}</a></dd>
    </div>
  </dl>
  <Ageing/>
}

view FirstSteps() {
  live depot = desk.current.parties.first_where(it => it.role == :depot)?.name

  fn record_fleet() {
    slip_form.open(SlipDraft {
      date: calendar.local_today(),
      purpose: :purchase,
      to: @depot else "",
    })
  }

  <div class="card stack">
    <h2>"Three steps to open the book"</h2>
    <ol>
      <li><a href="/parties">"Add your parties"</a> ": a depot, and some growers and buyers."</li>
      <li>
        <button class="link" on.click={record_fleet()}>"Record the fleet"</button>
        " as new equipment, dated before anything went out."
      </li>
      <li>"Write a slip for each handover. The page works out the rest."</li>
    </ol>
  </div>
}
