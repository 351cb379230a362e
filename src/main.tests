// These tests run the real main on a fake terminal. Time is simulated, so waiting takes no time.
import clock { FakeRandom }
import sockets { FakeSignals }
import system { FakeEnv, FakeLog, FakeStdin, FakeStdout }
import unix { FakeTerminal }
import extra/tui

with Env = FakeEnv.new(),
  Log = FakeLog.new(),
  Random = FakeRandom.new(),
  Signals = FakeSignals.new(),
  Stdin = FakeStdin { input: [], stays_open: true },
  Stdout, Console = FakeStdout.new(),
  Terminal = FakeTerminal.new()

test "q quits, and the terminal is put back" {
  // If the q were lost, the program would rightly keep running.
  run_as_written()
  Stdin.after(1s, "l")
  Stdin.after(2s, "q")
  expect main() == 0 and Terminal.mode is :normal
  expect Stdout.out.contains("Charge")
}

test "Ctrl-C isn't a success" {
  run_as_written()
  Stdin.after(1s, "\x03")
  expect main() == 130
}

test "the terminal is put back after SIGTERM" {
  run_as_written()  // If the signal were lost, the program would rightly keep running.
  Signals.after(1s, :term)
  _ = main()
  expect Terminal.mode is :normal and Signals.exit_signal == :term
}

test "it says so if there's no terminal" {
  Terminal.attached = false
  expect main() == 1 and Log.lines.any(line => line.contains("can't use the terminal"))
}

test "an argument picks the site" {
  run_as_written()
  Env.arguments = ["4217"]
  Stdin.after(1s, "q")
  expect main() == 0 and Stdout.out.contains("site 4217")
}

test "with no argument, it lands at a random site with that site's battery" {
  run_as_written()
  Stdin.after(1s, "q")
  expect main() == 0

  // The fake's first number is 51949, where par is 117.
  (before_site, rest) = Stdout.out.cut_bytes("site 51949")
  var screen = tui.Pane.new(80, 24, 0)
  _ = screen.push(before_site)
  expect rest is not none and screen.frame(0).text().starts_with("Charge 200")
}

test "a site that isn't a whole number is refused" {
  Env.arguments = [each("-1", "mars", "18446744073709551616")]
  expect main() == 2
}
