// dogwalker
//
// Runs the game on the terminal until the player quits.
import cli
import io
import screen_io { ScreenIo }
import terminal
import extra/term_ui as ui
import ./game { Game }
import ./view

// Walk five dogs on telescopic legs, and keep their leashes out of a knot.
data Options {
  seed: Int?,  // walk the same streets each time
}

Options is cli.Cli

// How long the program has to finish after a signal such as SIGTERM.
const time_to_stop = 5s

// Takes over the terminal, runs the view until it ends, and then puts the terminal back.
fn run_on_screen(edit game: Game) -> ui.Ending {
  (ending, received) = terminal.full_screen(time_to_stop, screen => with ScreenIo = screen.io() {
    options = ui.Options { uses_mouse: false, uses_alt: false }
    ui.run(edit game, options, (edit draft, edit provider) => with ui.View = edit provider {
      view.show(edit draft)
    })
  })

  // If a signal stopped the program, it exits by that signal once main has returned.
  if received is some(signal) { Signals.exit_with_signal(signal) }
  ending
}

fn main() -> u8 {
  options = cli.read<Options>("dogwalker") catch e { return cli.report(e) }
  var game = Game.new(options.seed else Random.below(1_000_000))
  ending = run_on_screen(edit game) catch e {
    return io.report(1, "dogwalker: can't use the terminal: {e}")
  }

  if not game.phase() is :title {
    Console.print("Best walk: {game.best().with_noun("block", "blocks")}")
  }

  match ending {
    :quit => 0
    :interrupted => 130  // as a shell reports Ctrl-C
  }
}
