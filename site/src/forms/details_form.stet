// The form for our details, which saves all four or none.
import ../desk
import ../parts/feedback { Problem, announce_saved }
import ../parts/leaving { Unsaved }
import ../rules/our_details { OurDetails }
import ./details_draft { draft_of }

pub view DetailsForm(saved: OurDetails) {
  var draft = draft_of(saved)
  var problem = ""

  fn save() {
    desk.set_our_details(@draft.to_details()) catch e {
      @problem = e.reason
      return
    }

    // The form doesn't start over if just these details were there already.
    (@draft, @problem) = (draft_of(desk.current.our_details), "")
    announce_saved("Our details are saved.")
  }

  <form on.submit={save()}>
    <div class="pair">
      <label>"Our name" <input value={edit @draft.name}/></label>
      <label>"Address" <input value={edit @draft.address}/></label>
      <label>"Bank account" <input value={edit @draft.account}/></label>
      <label>"Days to pay" <input inputmode="numeric" value={edit @draft.days_to_pay}/></label>
    </div>
    <Problem reason={@problem}/>
    <footer><button>"Save details"</button></footer>
  </form>
  <Unsaved has_changes={@draft != draft_of(saved)}/>
}
