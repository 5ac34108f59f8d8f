// Joins the keys to the view, at the terminal's size.
import extra/term_ui as ui
import ./app { App }
import ./keys
import ./view { Layout }

// The library calls this several times for each key. The app changes in just one of those, and a
// later one is painted, so the caller can save in between.
pub fn update(edit app: App, is_unsaved: Bool, has_color: Bool) {
  ui.with_size((columns, rows) => {
    layout = Layout.within(columns, rows)
    keys.handle(edit app, has_room: layout is not none)
    view.show(app, layout, is_unsaved, has_color)
  })
}
