// Joins the keys to the drawing.
import extra/term_ui as ui
import ./app { App }
import ./keys
import ./palette { Palette }
import ./view
import ./window

// This runs again after every key, and when the window changes.
pub fn show(edit app: App, palette: Palette) {
  keys.handle_quit()
  ui.with_size((columns, rows) => {
    if window.has_room(columns, rows) {
      keys.handle(edit app)
      view.draw(app, rows, palette)
    } else {
      // Neither of these is given the App, so no key can change the game.
      keys.drop_all_but_quit()
      view.ask_for_room()
    }
  })
}
