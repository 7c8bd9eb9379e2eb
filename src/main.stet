// rings
//
// Runs the game on the terminal until the player quits.
import cli
import io
import screen_io { ScreenIo }
import terminal
import extra/term_ui as ui
import ./dictionary { Dictionary }
import ./game { Game }
import ./view
import ./wheel

// Turn the rings of letters until every spoke spells a word.
data Options is cli.Cli {}

// How long the program has to finish after a signal such as SIGTERM.
const time_to_stop = 5s

// Takes over the terminal, runs the view until it ends, and then puts the terminal back.
fn run_on_screen(edit app: view.App) -> ui.Ending {
  (ending, received) = terminal.full_screen(time_to_stop, screen => with ScreenIo = screen.io() {
    look: wheel.Look = if ScreenIo.palette() is :ansi256 | :true_color { :bands } else { :dots }
    ui.run(edit app, (edit draft, edit provider) => with ui.View = edit provider {
      view.show(edit draft, look)
    })
  })

  // If a signal stopped the program, it exits by that signal once main has returned.
  if received is some(signal) { Signals.exit_with_signal(signal) }
  ending
}

fn main() -> u8 {
  _ = cli.read<Options>("rings") catch e { return cli.report(e) }
  current = Game.new(Dictionary.built_in(), Random.below(Int.max_value()))
    else panic("the built-in words always make a puzzle")
  var app = view.App.new(current)
  ending = run_on_screen(edit app) catch e {
    return io.report(1, "rings: can't use the terminal: {e}")
  }

  match ending {
    :quit => 0
    :interrupted => 130  // as a shell reports Ctrl-C
  }
}
