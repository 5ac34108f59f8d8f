// What the screen shows, and what each key does.
import extra/term_ui as ui
import ./app { App }
import ./picture { Zoom }

// This runs again after every key, so the state changes only inside a handler.
pub fn show(edit app: App) {
  ui.label("Fair Cuts of Pancake")
  ui.canvas((edit frame) => {
    zoom = Zoom.largest_within(frame.columns, frame.rows) else Zoom.small
    picture.draw(edit frame, app.game, zoom)
  })

  if ui.is_pressed(:char('q'), help: "quit") { ui.quit() }
  ui.key_help()
}
