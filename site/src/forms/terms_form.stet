// The form for the free days, the rent, and how near a handover has to be.
import widgets/toasts
import ../desk
import ../parts/glyphs { Glyph }
import ../rules/book { Kilometers }
import ../rules/equipment { DailyRent, FreeDays, Kind, PerKind, Terms, per_kind }
import ./unsaved { Unsaved }

data DraftTerms { free_days: FreeDays?, daily_rent: DailyRent? }

fn DraftTerms.complete(self) -> Terms? {
  Terms { free_days: try @free_days, daily_rent: try @daily_rent }
}

fn all_complete(draft: PerKind<DraftTerms>) -> PerKind<Terms>? {
  PerKind {
    trolleys: try draft.trolleys.complete(),
    shelves: try draft.shelves.complete(),
    buckets: try draft.buckets.complete(),
  }
}

pub view TermsForm(terms: PerKind<Terms>, nearby_km: Kilometers) {
  var draft = per_kind(kind => DraftTerms {
    free_days: terms.of(kind).free_days,
    daily_rent: terms.of(kind).daily_rent,
  })

  var distance: Kilometers? = nearby_km

  // Every field is required, so the browser doesn't send the form while one is blank.
  fn save() {
    desk.set_terms(all_complete(@draft) else return, @distance else return) catch e {
      return toasts.show(e.reason, kind: :error, duration: 12s)
    }

    desk.announce_saved("The terms are saved.")
  }

  <form on.submit={save()}>
    <div class="quantities">
      <div class="muted" aria-hidden="true">
        <span></span><span>"Free days"</span><span>"€ a day"</span>
      </div>
      <TermsFields kind={:trolley} terms={edit @draft.trolleys}/>
      <TermsFields kind={:shelf} terms={edit @draft.shelves}/>
      <TermsFields kind={:bucket} terms={edit @draft.buckets}/>
      <small class="muted">
        "These apply to the whole book, so changing them changes past rent too."
      </small>
    </div>
    <label>
      "Longest direct handover, in km" <input required inputmode="numeric" value={edit @distance}/>
    </label>
    <footer><button class="primary">"Save terms"</button></footer>
  </form>
  <Unsaved has_changes={all_complete(@draft) != terms or @distance != nearby_km}/>
}

view TermsFields(kind: Kind, edit terms: DraftTerms) {
  <div>
    <div class="headline"><Glyph kind={kind}/><strong>{kind.title}</strong></div>
    <input
      aria-label="Free days for a {kind.one}"
      required
      inputmode="numeric"
      value={edit @terms.free_days}
    />
    <input
      aria-label="Daily rent for a {kind.one}"
      required
      inputmode="decimal"
      value={edit @terms.daily_rent}
    />
  </div>
}
