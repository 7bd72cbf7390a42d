// The form in which a grower, a buyer or a depot is added or changed.
import text_search
import widgets/combobox { Combobox }
import ../desk
import ../parts/feedback { announce_saved }
import ../rules/parties { Role }
import ../towns
import ./form_dialog { FormDialog }
import ./party_draft { PartyDraft }

pub view PartyForm(first: PartyDraft, on.close) {
  var draft = first
  var problem = ""
  live title = if @draft.edits is some(party) { "Edit {party.name}" } else { "Add a party" }
  live matching_towns =
    towns.all.map(it => it.town).filter(it => text_search.contains(it, @draft.town))

  fn save() {
    record(@draft) catch e {
      @problem = e.reason
      return
    }

    announce_saved("{@draft.name.trim()} is saved.")
    on.close()
  }

  <FormDialog
    title={@title}
    button="Save party"
    problem={@problem}
    has_changes={@draft != first}
    on.save={save()}
    on.close={on.close()}
  >
    <label>"Name" <input value={edit @draft.name}/></label>
    <div class="pair">
      <label>
        "Role"
        <select value={edit @draft.role}>
          for role in Role.all { <option value={role.name}>{role.title}</option> }
        </select>
      </label>
      <label>
        "Town"
        <Combobox
          aria-label="Town"
          text={@draft.town}
          options={@matching_towns}
          no_options=""
          on.input={@draft.set_town(value)}
          on.pick={@draft.set_town(value)}
        >
          view row(town) { {town} }
        </Combobox>
      </label>
      <label>"Latitude" <input inputmode="decimal" value={edit @draft.latitude}/></label>
      <label>"Longitude" <input inputmode="decimal" value={edit @draft.longitude}/></label>
    </div>
    if @draft.role != :depot {
      <fieldset>
        <legend>"Working stock"</legend>
        <div class="trio">
          <label>"Trolleys" <input inputmode="numeric" value={edit @draft.stock.trolleys}/></label>
          <label>"Shelves" <input inputmode="numeric" value={edit @draft.stock.shelves}/></label>
          <label>"Buckets" <input inputmode="numeric" value={edit @draft.stock.buckets}/></label>
        </div>
        <small class="muted">
          if @draft.role == :grower {
            "A grower who has less than this is offered empties."
          } else {
            "Whatever a buyer has beyond this counts as empties."
          }
        </small>
      </fieldset>
    }
  </FormDialog>
}

fn record(draft: PartyDraft) {
  seen = draft.edits else return desk.add_party(draft.to_party())
  desk.change_party(seen, draft.to_party())
}
