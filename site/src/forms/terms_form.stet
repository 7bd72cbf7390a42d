// The forms for the terms, and for how near a handover has to be.
import time { Date }
import ../calendar
import ../desk
import ../parts/feedback { Problem, announce_saved, show_refusal }
import ../parts/glyphs { Glyph }
import ../parts/leaving { Unsaved }
import ../rules/book { Kilometers }
import ../rules/equipment { Kind, PerKind, Terms, per_kind }
import ../rules/schedule { first_start }
import ./terms_draft { KindDraft, draft_of }

fn terms_on(date: Date) -> PerKind<Terms> {
  per_kind(kind => desk.current.terms.on(date.day_number(), kind))
}

// It starts with today's date. A figure that hasn't been typed is the one in force on the date.
pub view TermsForm() {
  var opened_on = calendar.local_today()
  var start: Date? = @opened_on
  var draft = draft_of(terms_on(@opened_on))
  var problem = ""

  fn follow_start() {
    if @start is some(date) and date >= first_start { @draft.follow(terms_on(date)) }
  }

  fn save() {
    // Every field is required, so the browser doesn't send the form while one is blank.
    date = @start else return

    // A figure that's wrong has to be typed again, so its refusal stays under the fields.
    typed = @draft.typed() catch e {
      @problem = e.reason
      return
    }

    // The book's refusals aren't about any figure. They go in a toast, as when terms are removed.
    @problem = ""
    desk.amend_terms(date, typed) catch e { return show_refusal(e.reason) }

    // The form doesn't start over if just these terms were there already.
    (@opened_on, @draft) = (date, draft_of(terms_on(date)))
    announce_saved("The terms are saved.")
  }

  <form on.submit={save()}>
    <div class="quantities terms">
      <div class="muted" aria-hidden="true">
        <span></span><span>"Free days"</span><span>"€ a day"</span><span>"€ if lost"</span>
      </div>
      <TermsFields kind={:trolley} terms={edit @draft.kinds.trolleys}/>
      <TermsFields kind={:shelf} terms={edit @draft.kinds.shelves}/>
      <TermsFields kind={:bucket} terms={edit @draft.kinds.buckets}/>
    </div>
    <label>
      "Starting on"
      <input
        type="date"
        aria-label="Starting on"
        required
        value={edit @start}
        on.input={follow_start()}
      />
      <small>
        "Figures that you haven't typed are those in force on this date. New terms hold until the next start, and replace any with the same date. A date in the past changes the rent since then."
      </small>
    </label>
    <Problem reason={@problem}/>
    <footer><button class="primary">"Save terms"</button></footer>
  </form>
  <Unsaved has_changes={@draft.differs_from(terms_on(@opened_on)) or @start != @opened_on}/>
}

view TermsFields(kind: Kind, edit terms: KindDraft) {
  <div>
    <div class="headline"><Glyph kind={kind}/><strong>{kind.title}</strong></div>
    <input
      aria-label="Free days for a {kind.one}"
      required
      inputmode="numeric"
      value={edit @terms.free_days.value}
      on.input={@terms.free_days.is_typed = true}
    />
    <input
      aria-label="Daily rent for a {kind.one}"
      required
      inputmode="decimal"
      value={edit @terms.daily_rent.value}
      on.input={@terms.daily_rent.is_typed = true}
    />
    <input
      aria-label="Loss price for a {kind.one}"
      required
      inputmode="decimal"
      value={edit @terms.loss_price.value}
      on.input={@terms.loss_price.is_typed = true}
    />
  </div>
}

// This has no date, so saving it adds no terms, and no closed month stands in its way.
pub view DistanceForm(nearby_km: Kilometers) {
  var distance: Kilometers? = nearby_km

  fn save() {
    desk.set_nearby_km(@distance else return) catch e { return show_refusal(e.reason) }

    announce_saved("The distance is saved.")
  }

  <form on.submit={save()}>
    <label>
      "Longest direct handover, in km" <input required inputmode="numeric" value={edit @distance}/>
    </label>
    <footer><button>"Save distance"</button></footer>
  </form>
  <Unsaved has_changes={@distance != nearby_km}/>
}
