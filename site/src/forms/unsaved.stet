// While this is drawn with `has_changes`, the browser asks before the clerk leaves the screen.
import router

pub view Unsaved(has_changes: Bool) {
  task ask {
    run while has_changes

    await router.ask_before_leaving("Leave without saving?")
  }
}
