// What each key does, and what the screen calls it. This module draws nothing.
import extra/term_ui as ui
import extra/tui
import ./app { App }
import ./grid { Direction }
import ./survey { Risk }

table arrow_key(direction: Direction) -> tui.Key {
  :north => :up
  :south => :down
  :west  => :left
  :east  => :right
}

pub table arrow_glyph(direction: Direction) -> Str {
  :north => "↑"
  :south => "↓"
  :west  => "←"
  :east  => "→"
}

table direction_letter(direction: Direction) -> Char {
  :north => 'k'
  :south => 'j'
  :west  => 'h'
  :east  => 'l'
}

pub table risk_letter(risk: Risk) -> Char {
  :sure      => 's'
  :estimated => 'e'
  :gamble    => 'g'
  :daring    => 'd'
}

pub fn handle_quit() {
  if ui.is_pressed(:char('q')) { ui.quit() }
}

pub fn drop_all_but_quit() {
  ui.intercept_keys(event => event is not :key(:char('q'), :plain) | :key(:char('c'), :ctrl))
}

// This runs several times for each key, so it changes the App only inside `ui.is_pressed`.
pub fn handle(edit app: App) {
  match app.mode {
    :driving if app.debrief is not none => {
      if ui.is_pressed(:char('r')) { app.retry() }
      if ui.is_pressed(:char('n')) { app.next_site() }
      if ui.is_pressed(:char('i')) { app.inspect() }
    }
    :driving => {
      handle_directions(edit app)
      if ui.is_pressed(:char('t')) { app.begin_test() }
      if ui.is_pressed(:char('b')) { app.back_out() }
      if ui.is_pressed(:char('i')) { app.inspect() }
      if ui.is_pressed(:char('p')) { app.begin_planning() }
      if ui.is_pressed(:char('a')) { app.offer_to_give_up() }
    }
    :testing(_) => {
      handle_directions(edit app)
      if ui.is_pressed(:char('t')) { app.cancel() }
      if ui.is_pressed(:char('b')) { app.back_out() }
    }
    :inspecting(_) => {
      handle_directions(edit app)
      if ui.is_pressed(:char('i')) { app.cancel() }
    }
    :planning(_) => handle_planning(edit app)
    :giving_up => {
      if ui.is_pressed(:char('y')) { app.give_up() }
      if ui.is_pressed(:char('n')) { app.cancel() }
    }
    :reading_help(_) => {
      if ui.is_pressed(:char('?')) or ui.is_pressed(:escape) { app.close_help() }
      return
    }
  }

  if ui.is_pressed(:char('?')) { app.show_help() }
  if ui.is_pressed(:escape) { app.cancel() }
  if ui.is_pressed(:char('v')) { app.switch_layer() }
}

fn handle_directions(edit app: App) {
  for direction in Direction.all {
    if ui.is_pressed(arrow_key(direction)) { app.steer(direction) }
    if ui.is_pressed(:char(direction_letter(direction))) { app.steer(direction) }
  }
}

fn handle_planning(edit app: App) {
  handle_directions(edit app)
  for index, key in ['1', '2', '3'] {
    if ui.is_pressed(:char(key)) { app.aim_at(app.trip.outcrops()[index]) }
  }

  for risk in Risk.all {
    if ui.is_pressed(:char(risk_letter(risk))) { app.choose(risk) }
  }

  if ui.is_pressed(:enter) { app.drive_leg() }
  if ui.is_pressed(:char('p')) { app.cancel() }
}

// Returns the keys that the last line offers, each with what it does.
pub fn hints(app: App) -> List<(Str, Str)> {
  of_mode: List<(Str, Str)> = match app.mode {
    :driving if app.debrief is not none => [
      ("r", "retry"),
      ("n", "next site"),
      ("i", "inspect"),
      ("v", "view"),
    ]
    :driving => [
      ("←↑↓→", "drive"),
      ("t", "test"),
      ("b", "back"),
      ("p", "plan"),
      ("i", "inspect"),
      ("v", "view"),
      ("a", "give up"),
    ]
    :giving_up => [("y", "yes"), ("n", "no")]
    :reading_help(_) => []
    :testing(_) => [("←↑↓→", "test"), ("t", "cancel")]
    :inspecting(_) => [("←↑↓→", "look"), ("i", "done"), ("v", "view")]
    :planning(_) => [
      ("←↑↓→ 1 2 3", "goal"),
      ("s e g d", "route"),
      ("Enter", "drive"),
      ("p", "done"),
      ("v", "view"),
    ]
  }

  of_mode + [("?", "help"), ("q", "quit")]
}
