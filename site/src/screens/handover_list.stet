import icons { Icon }
import locale
import ../calendar
import ../desk
import ../forms/slip_draft { draft_for }
import ../forms/slip_form
import ../map/route_map { RouteMap }
import ../rules/handovers { Handover, Pair, left_out, suggest, total_saved_meters }
import ../words
import ./layout { Layout }

// The pairs that the clerk has set aside, until the page is reloaded. They go by name, since the
// book may be replaced by one in which their ids are other parties'.
var skipped_names: List<(Text, Text)> = []

live skipped: List<Pair> = @skipped_names.filter_map(((buyer, grower)) => {
  (try desk.current.party_named(buyer)?.id, try desk.current.party_named(grower)?.id)
})

pub live plan = suggest(desk.current, desk.ledger, calendar.today, @skipped)
pub live saved_meters = total_saved_meters(@plan)

pub view HandoverList() at "/handovers" in Layout {
  var pointed_at: Pair? = none

  <title>"Handovers · Return Book"</title>
  <header>
    <hgroup>
      <h1>"Direct handovers"</h1>
      <p>
        "Buyers with empties, within {desk.current.nearby_km} km of a grower who needs them."
        if @saved_meters > 0 {
          " These would save {words.kilometers(@saved_meters)}, as the crow flies."
        } else if not @plan.is_empty() {
          " Each would save some by itself, but together they would save no distance."
        }
        if @plan.sum(it => it.route.saved_meters()) > @saved_meters {
          " The cards add up to more than the total, because a party that's on more than one card "
          "would have gone to its depot only once."
        }
      </p>
    </hgroup>
    if not @skipped.is_empty() {
      <button on.click={@skipped_names = []}>"Bring back {@skipped.size} skipped"</button>
    }
  </header>
  <LeftOut/>
  <div class="planner">
    <div class="stack">
      for index, handover in @plan key "{handover.route.buyer.id} {handover.route.grower.id}" {
        <Suggestion
          handover={handover}
          rank={index + 1}
          on.pointerenter={@pointed_at = handover.pair()}
          on.pointerleave={@pointed_at = none}
          on.focusin={@pointed_at = handover.pair()}
          on.focusout={@pointed_at = none}
        />
      }
      if @plan.is_empty() { <NoSuggestions/> }
    </div>
    <RouteMap parties={desk.current.parties} plan={@plan} pointed_at={@pointed_at}/>
  </div>
}

view LeftOut() {
  live names = left_out(desk.current, calendar.today).map(it => it.name)

  if not @names.is_empty() {
    <div class="alert left-out">
      "{locale.list(@names)} "
      if @names.size == 1 { "is left out, because it's " } else { "are left out, because each is " }
      "on a slip that's dated or settled after today."
    </div>
  }
}

view Suggestion(handover: Handover, rank: Int, ...article) {
  live route = handover.route
  live title = "{@route.buyer.name} → {@route.grower.name}"

  <article class="card suggestion" ...>
    <span class="rank">"{rank}"</span>
    <h2>{@title}</h2>
    <p><strong>{words.load(kind => handover.load.of(kind))}</strong></p>
    <p class="muted">
      "{words.kilometers(@route.direct_meters)} direct, or {words.kilometers(@route.depot_meters())} "
      "by way of {@route.buyers_depot.name}"
      if @route.growers_depot.id != @route.buyers_depot.id { " and {@route.growers_depot.name}" }
    </p>
    <div class="row">
      <span class="badge success">"Saves {words.kilometers(@route.saved_meters())}"</span>
      <button
        class="ghost small end"
        aria-label="Skip {@title}"
        on.click={@skipped_names.push((@route.buyer.name, @route.grower.name))}
      >
        "Skip"
      </button>
      <button
        class="small"
        aria-label="Draft slip for {@title}"
        on.click={slip_form.open(draft_for(handover, calendar.local_today()))}
      >
        <Icon name={icons.pencil}/>"Draft slip"
      </button>
    </div>
  </article>
}

view NoSuggestions() {
  <div class="empty">
    <Icon name={icons.truck}/>
    <h2>"No trip to save just now"</h2>
    <p>
      "A handover needs a buyer who has more than its working stock, and a grower nearby who has "
      "less. You can set a working stock by editing a " <a href="/parties">"party"</a> "."
    </p>
  </div>
}
