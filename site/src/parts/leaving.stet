// Has the browser ask before the clerk leaves behind something that isn't saved.
import router
import ../desk

const question = "Leave without saving?"

// While this is drawn with `has_changes`, it asks before any move away from the screen.
pub view Unsaved(has_changes: Bool) {
  task ask {
    run while has_changes

    await router.ask_before_leaving(question)
  }
}

// After a failed save, it asks before the page is closed or reloaded. A move to another
// screen loses nothing, so it's let through.
live leaving = router.hold_before_leaving(desk.has_save_failed, question)

task let_moves_through {
  run while @leaving.is_held

  @leaving.go_on()
}
