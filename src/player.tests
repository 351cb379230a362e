// Plays the game through its keys and its screen, with no terminal.
import extra/term_ui as ui
import extra/tui { Frame }
import ./app { App }
import ./expedition { Expedition }
import ./fixtures { site_of }
import ./view

pub type Player { pub app: App, pub session: ui.Session }

pub fn Player.new(take app: App, size: (Int, Int) = (80, 24)) -> Player {
  Player { app, session: ui.Session.new(size) }
}

// The lines are as for `site_of`.
pub fn Player.on(lines: [Str], battery: Size = 100) -> Player {
  Player.new(App.new(7, Expedition.new(site_of(lines), battery)))
}

pub fn Player.frame(edit self, keys: Str = "") -> Frame {
  @session.send_keys(keys, uses_alt: false)
  @session.render((edit provider) => with ui.View = edit provider { view.show(edit @app) })
}

// Types the keys, and returns the text on the screen.
pub fn Player.press(edit self, keys: Str = "") -> Text { @frame(keys).text() }
