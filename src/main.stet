// wheels
//
// Runs the game on the terminal until the player quits.
import cli
import io
import screen_io { ScreenIo }
import terminal
import extra/term_ui as ui
import ./app { App }
import ./game
import ./palette { Palette }

// Drive a Mars rover whose hazard map is learned from its own wheel slip.
data Options {
  site: u64?,  // which site to land at, in place of a random one
}

Options is cli.Cli { site as "SITE" }

// A random site has a number that's short enough to pass on to a friend.
const random_sites = 100_000

// How long the program has to finish after a signal such as SIGTERM.
const time_to_stop = 5s

// Takes over the terminal, runs the game until it ends, and then puts the terminal back.
fn run_on_screen(edit app: App) -> ui.Ending {
  (ending, received) = terminal.full_screen(time_to_stop, screen => with ScreenIo = screen.io() {
    support = terminal.palette(:output)
    palette = Palette.for_terminal(support)

    // The game ignores the mouse, but a terminal that isn't reporting it sends the wheel as arrows.
    options = ui.Options { uses_mouse: true, uses_alt: false, palette: support }
    ui.run(edit app, options, (edit draft, edit provider) => with ui.View = edit provider {
      game.show(edit draft, palette)
    })
  })

  match received {
    // If a signal stopped the program, it exits by that signal once main has returned.
    some(signal) => Signals.exit_with_signal(signal)
    none => print_last_site(app)
  }

  ending
}

fn print_last_site(app: App) {
  // The terminal may have been closed, and that mustn't change the exit code.
  io.write_stdout("You were at site {app.site_number}.\n") catch _ {}
}

fn main() -> u8 {
  options = cli.read<Options>("wheels") catch e { return cli.report(e) }
  var app = App.at_site(options.site else u64(Random.below(random_sites)))
  ending = run_on_screen(edit app) catch e {
    return io.report(1, "wheels: can't use the terminal: {e}")
  }

  match ending {
    :quit => 0
    :interrupted => 130  // as a shell reports Ctrl-C
  }
}
