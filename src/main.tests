// These tests run the real main on a fake terminal. Time is simulated, so waiting takes no time.
import clock { FakeRandom }
import sockets { FakeSignals }
import system { FakeEnv, FakeLog, FakeStdin, FakeStdout }
import tasks
import unix { FakeTerminal }
import extra/tui
import ./contrast { expect_readable }
import ./fixtures { at }
import ./player { openings }
import ./reader { Screen, top_line }

with Env = FakeEnv.new(),
  Log = FakeLog.new(),
  Random = FakeRandom.new(),
  Signals = FakeSignals.new(),
  Stdin = FakeStdin { input: [], stays_open: true },
  Stdout, Console = FakeStdout.new(),
  Terminal = FakeTerminal.new()

test "q quits, and the terminal is put back" {
  // If the q were lost, the program would rightly keep running.
  run_as_written()
  Stdin.after(1s, "l")
  Stdin.after(2s, "q")
  expect main() == 0 and Terminal.mode is :normal
  expect Stdout.out.contains("Charge")
}

test "Ctrl-C isn't a success" {
  run_as_written()
  Stdin.after(1s, "\x03")
  expect main() == 130
}

test "the terminal is put back after SIGTERM" {
  run_as_written()  // If the signal were lost, the program would rightly keep running.
  Signals.after(1s, :term)
  _ = main()
  expect Terminal.mode is :normal and Signals.exit_signal == :term
  expect output_pieces().last() == ""
}

test "it says so if there's no terminal" {
  Terminal.attached = false
  expect main() == 1 and Log.lines.any(line => line.contains("can't use the terminal"))
  expect Stdout.out.is_empty()
}

test "an argument picks the site" {
  run_as_written()
  Env.arguments = ["4217"]
  Stdin.after(1s, "q")
  expect main() == 0 and Stdout.out.contains("site 4217")
}

test "with no argument, it lands at a random site with that site's battery" {
  run_as_written()
  Stdin.after(1s, "q")
  expect main() == 0

  // The fake's first number is 51949, where par is 117.
  (before_site, rest) = Stdout.out.cut_bytes("site 51949")
  var screen = tui.Pane.new(80, 24, 0)
  _ = screen.push(before_site)
  expect rest is not none and screen.frame(0).text().starts_with("Charge 200")
}

test "a site that isn't a whole number is refused" {
  Env.arguments = [each("-1", "mars", "18446744073709551616")]
  expect main() == 2 and Stdout.out.is_empty()
}

const leave_full_screen = "\x1b[?1049l"

// Returns the output, cut wherever the terminal was put back.
fn output_pieces() -> List<Text> {
  Stdout.out.utf8_lossy().split_text(leave_full_screen).map(piece => copy piece)
}

// Returns what the game showed just before it last put the terminal back.
fn last_frame(columns: tui.Dimension, rows: tui.Dimension) -> tui.Frame {
  var screen = tui.Pane.new(columns, rows, 0)
  pieces = output_pieces()
  _ = screen.push(pieces[pieces.size - 2])
  screen.frame(0)
}

fn last_screen(columns: tui.Dimension, rows: tui.Dimension) -> Text {
  last_frame(columns, rows).text()
}

test "in a window that's too small, q and Ctrl-C quit as usual, and even Ctrl-Z is dropped" {
  run_as_written()
  (columns, rows) = each((79, 24), (80, 22))
  (key, exit_code) = each(("q", 0), ("\x03", 130))
  Terminal.columns = columns
  Terminal.rows = rows
  Stdin.after(1s, "\x1a")
  Stdin.after(2s, key)
  expect main() == exit_code and Terminal.mode is :normal
  expect last_screen(columns, rows).trim() == "Enlarge the window to 80 by 23, or press q to quit."

  // Suspending would have put the terminal back a second time.
  expect Stdout.out.utf8_lossy().count(leave_full_screen) == 1
}

test "keys that were typed in a small window aren't saved up for when it grows" {
  run_as_written()
  Env.arguments = ["4217"]
  Stdin.after(1s, "lllljt")
  Terminal.after(2s, 80, 13)
  Signals.after(2s, :winch)
  Stdin.after(3s, "bl\x1bay")
  Terminal.after(4s, 80, 24)
  Signals.after(4s, :winch)
  Stdin.after(5s, "q")
  expect main() == 0

  screen = last_screen(80, 24)
  expect screen.starts_with("Charge 115") and screen.contains("TEST     COST")
}

// Returns what xterm sends for a turn of the wheel, once it has been given this output.
fn wheel_after(output: [u8]) -> List<u8> {
  var xterm = tui.Pane.new(80, 24, 0)
  _ = xterm.push(output)
  turn = tui.MouseEvent { act: :scroll_up, column: 10, row: 10, mods: :plain }
  xterm.encode_event(:mouse(turn), 0, 0)
}

test "the wheel doesn't drive the rover, even after Ctrl-Z" {
  run_as_written()
  Env.arguments = ["30"]
  if each(false, true) { Stdin.after(1s, "\x1a") }

  // The fake holds the wheel's bytes until the next key, and a q would leave them undrawn.
  Stdin.after(3s, "v")
  Stdin.after(4s, "q")
  (exit_code, _) = tasks.all(main, () => {
    _ = tasks.sleep(2s)
    for _ in 0..11 { Stdin.after(0s, wheel_after(Stdout.out)) }
  })

  expect exit_code == 0 and last_screen(80, 24).starts_with("Charge 195")
}

test "the mouse is given back whenever the game ends or is suspended" {
  run_as_written()
  Stdin.after(1s, each("q", "\x03", "\x1a", "v"))
  Signals.after(2s, :term)
  _ = main()
  on_leaving = concat([Stdout.out.cut_bytes(leave_full_screen).0, leave_full_screen])
  expect wheel_after(on_leaving).is_empty() and wheel_after(Stdout.out).is_empty()
}

test "real arrows all drive, however quickly they come" {
  run_as_written()
  Env.arguments = ["30"]
  Stdin.after(1s, "\x1b[A".repeat(11))
  Stdin.after(2s, "q")
  expect main() == 0

  screen = last_screen(80, 24)
  expect screen.starts_with("Charge  23") and screen.contains("STRANDED")
}

test "with 16 colors, the ground can be read on the map, in PLAN, in the camera and at the end" {
  run_as_written()
  Env.vars["TERM"] = each("xterm", "screen", "linux")
  Env.arguments = ["30"]
  Stdin.after(1s, "jhbkb" + each("", "p2d", "p2dv", "p2dvpay"))
  Stdin.after(2s, "q")
  expect main() == 0

  frame = last_frame(80, 24)
  expect Screen.new(frame).tile(at(0, 0))[0].style.color is not :usual
  expect_readable(frame.runs())
}

test "q and Ctrl-C leave the site's number on the terminal" {
  run_as_written()
  (columns, keys, exit_code, site) =
    each((80, "q", 0, 4217), (80, "ayn\x03", 130, 4218), (79, "q", 0, 4217))
  Terminal.columns = columns
  Env.arguments = ["4217"]
  Stdin.after(1s, keys)
  expect main() == exit_code and output_pieces().last() == "You were at site {site}.\n"
}

test "quitting from anywhere leaves the number of the random site that was on the screen" {
  run_as_written()
  Stdin.after(1s, each(openings + ["ayr", "ayn", "aynayn", "\x1a"]))

  // The keys that follow are too late to go to another site.
  Stdin.after(2s, each("q", "\x03") + "ayn")
  _ = main()
  top = top_line(last_screen(80, 24))
  site = top.words().last() else panic("there's no top line")
  expect output_pieces().last() == "You were at site {site}.\n"
  expect Stdout.out.utf8_lossy().count("You were") == 1
}
