// How the clerk is told whether a change went through.
import widgets/toasts
import ../desk

// Says that a change is saved, unless the browser had no room for it.
pub fn announce_saved(message: Str) {
  if desk.has_save_failed {
    toasts.show("This browser couldn't save that.", kind: :error)
  } else {
    toasts.show(message, kind: :success)
  }
}

// A reason may be two sentences, so it gets longer than a toast's usual five seconds.
pub fn show_refusal(reason: Str, duration: Duration = 12s) {
  toasts.show(reason, kind: :error, duration: duration)
}

// A refusal in a form, where it stays while the clerk puts things right. A blank one isn't drawn.
pub view Problem(reason: Str) {
  if not reason.is_empty() { <p class="alert danger problem" role="alert">{reason}</p> }
}
