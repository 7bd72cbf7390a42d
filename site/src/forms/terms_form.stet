// The forms for the terms, and for how near a handover has to be.
import time { Date }
import widgets/toasts
import ../desk
import ../parts/glyphs { Glyph }
import ../rules/book { Kilometers }
import ../rules/equipment { DailyRent, FreeDays, Kind, LossPrice, PerKind, Terms, per_kind }
import ../rules/schedule { DatedTerms }
import ./unsaved { Unsaved }

data DraftTerms { free_days: FreeDays?, daily_rent: DailyRent?, loss_price: LossPrice? }

fn draft_of(terms: Terms) -> DraftTerms {
  DraftTerms {
    free_days: terms.free_days,
    daily_rent: terms.daily_rent,
    loss_price: terms.loss_price,
  }
}

fn DraftTerms.complete(self) -> Terms? {
  Terms { free_days: try @free_days, daily_rent: try @daily_rent, loss_price: try @loss_price }
}

fn all_complete(draft: PerKind<DraftTerms>) -> PerKind<Terms>? {
  PerKind {
    trolleys: try draft.trolleys.complete(),
    shelves: try draft.shelves.complete(),
    buckets: try draft.buckets.complete(),
  }
}

// It starts with today's date, and the terms that are in force on that.
pub view TermsForm() {
  var opened_on = desk.local_today()
  var in_force = per_kind(kind => desk.current.terms.on(@opened_on.day_number(), kind))
  var start: Date? = @opened_on
  var draft = per_kind(kind => draft_of(@in_force.of(kind)))

  // Every field is required, so the browser doesn't send the form while one is blank.
  fn save() {
    terms = DatedTerms { start: @start else return, kinds: all_complete(@draft) else return }
    desk.save_terms(terms) catch e { return toasts.show(e.reason, kind: :error, duration: 12s) }

    // The form doesn't start over if just these terms were there already.
    (@opened_on, @in_force) = (terms.start, terms.kinds)
    desk.announce_saved("The terms are saved.")
  }

  <form on.submit={save()}>
    <div class="quantities terms">
      <div class="muted" aria-hidden="true">
        <span></span><span>"Free days"</span><span>"€ a day"</span><span>"€ if lost"</span>
      </div>
      <TermsFields kind={:trolley} terms={edit @draft.trolleys}/>
      <TermsFields kind={:shelf} terms={edit @draft.shelves}/>
      <TermsFields kind={:bucket} terms={edit @draft.buckets}/>
    </div>
    <label>
      "Starting on"
      <input type="date" aria-label="Starting on" required value={edit @start}/>
      <small>
        "They hold until the next terms start, and replace any with the same date. A date in the past changes the rent since then."
      </small>
    </label>
    <footer><button class="primary">"Save terms"</button></footer>
  </form>
  <Unsaved has_changes={all_complete(@draft) != @in_force or @start != @opened_on}/>
}

view TermsFields(kind: Kind, edit terms: DraftTerms) {
  <div>
    <div class="headline"><Glyph kind={kind}/><strong>{kind.title}</strong></div>
    <input
      aria-label="Free days for a {kind.one}"
      required
      inputmode="numeric"
      value={edit @terms.free_days}
    />
    <input
      aria-label="Daily rent for a {kind.one}"
      required
      inputmode="decimal"
      value={edit @terms.daily_rent}
    />
    <input
      aria-label="Loss price for a {kind.one}"
      required
      inputmode="decimal"
      value={edit @terms.loss_price}
    />
  </div>
}

// This has no date, so saving it adds no terms, and no closed month stands in its way.
pub view DistanceForm(nearby_km: Kilometers) {
  var distance: Kilometers? = nearby_km

  fn save() {
    desk.set_nearby_km(@distance else return) catch e {
      return toasts.show(e.reason, kind: :error, duration: 12s)
    }

    desk.announce_saved("The distance is saved.")
  }

  <form on.submit={save()}>
    <label>
      "Longest direct handover, in km" <input required inputmode="numeric" value={edit @distance}/>
    </label>
    <footer><button>"Save distance"</button></footer>
  </form>
  <Unsaved has_changes={@distance != nearby_km}/>
}
