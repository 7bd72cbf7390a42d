// The frame of each form that opens over a screen, which is all but the three in Settings. A click
// outside doesn't close it, so a stray one loses nothing.
import widgets/dialog
import ../parts/feedback { Problem }
import ../parts/leaving { Unsaved }

pub view FormDialog(
  title: Str,
  button: Str,
  problem: Str,
  has_changes: Bool,
  on.save,
  on.close,
  children: view(),
) {
  <dialog.AlertDialog class="form-dialog" aria-label={title} on.close={on.close()}>
    <h2>{title}</h2>
    <form on.submit={on.save()}>
      children()
      <Problem reason={problem}/>
      <footer>
        <button type="button" on.click={on.close()}>"Cancel"</button>
        <button class="primary">{button}</button>
      </footer>
    </form>
    <Unsaved has_changes={has_changes}/>
  </dialog.AlertDialog>
}
