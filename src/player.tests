// Plays the game through its keys and its screen, with no terminal.
import colors { ColorSupport }
import extra/term_ui as ui
import extra/tui { Frame }
import ./app { App }
import ./expedition { Expedition }
import ./fixtures { site_of }
import ./game
import ./grid { Direction }
import ./palette { Palette }
import ./rover { Move }

const usual_size = (80, 24)

pub type Player { pub app: App, pub session: ui.Session, pub support: ColorSupport = :true_color }

pub fn Player.new(take app: App, size: (Int, Int) = usual_size) -> Player {
  Player { app, session: ui.Session.new(size) }
}

pub fn Player.at_site(number: u64, size: (Int, Int) = usual_size) -> Player {
  Player.new(App.at_site(number), size)
}

// Takes over an expedition that a test has made. The screen calls its site 7.
pub fn Player.during(trip: Expedition, size: (Int, Int) = usual_size) -> Player {
  Player.new(App.new(7, trip), size)
}

// The lines are as for `site_of`.
pub fn Player.on(lines: [Str], battery: Size = 100) -> Player {
  Player.during(Expedition.new(site_of(lines), battery))
}

pub fn Player.frame(edit self, keys: Str = "") -> Frame {
  @session.send_keys(keys, uses_alt: false)
  @session.render((edit provider) => with ui.View = edit provider {
    game.show(edit @app, Palette.for_terminal(@support))
  })
}

// Types the keys, and returns the text on the screen.
pub fn Player.press(edit self, keys: Str = "") -> Text { @frame(keys).text() }

pub const enter = "\r"
pub const escape = "\x1b"

// Every key that does something, but for those that start again or quit.
pub table Key | typed: Str | direction: Direction? {
  h           | "h"        | :west
  j           | "j"        | :south
  k           | "k"        | :north
  l           | "l"        | :east
  left        | "\x1b[D"   | :west
  down        | "\x1b[B"   | :south
  up          | "\x1b[A"   | :north
  right       | "\x1b[C"   | :east
  t           | "t"        | none
  b           | "b"        | none
  i           | "i"        | none
  v           | "v"        | none
  a           | "a"        | none
  y           | "y"        | none
  p           | "p"        | none
  s           | "s"        | none
  e           | "e"        | none
  g           | "g"        | none
  d           | "d"        | none
  one         | "1"        | none
  two         | "2"        | none
  three       | "3"        | none
  enter       | enter      | none
  help        | "?"        | none
  escape      | escape     | none
}

// The keys that lead to each thing that the player can be doing.
pub const openings: List<Text> = [
  "", "v", "t", "ijl", "a", "?", "t?", "a?", "ay", "ayi", "ay?", "p1", "pk?",
]

pub table key_for(direction: Direction) -> Str {
  :north => "k"
  :south => "j"
  :west  => "h"
  :east  => "l"
}

pub fn keys_for(move: Move) -> Text {
  match move {
    :drive(direction) => key_for(direction)
    :test_wheel(direction) => "t{key_for(direction)}"
    :back_out => "b"
  }
}
