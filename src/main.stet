// rings [FILE]
//
// Runs the game on the terminal until the player quits.
import cli
import io
import screen_io { ScreenIo }
import tasks
import terminal
import extra/term_ui as ui
import ./autosave { Mail, Outbox }
import ./dictionary { Dictionary, SavedAsUtf16, WordFile, max_letters, min_letters }
import ./game { Game }
import ./left_out { LeftOut }
import ./progress { Progress }
import ./saves { Opened, Slot, Trouble }
import ./view
import ./wheel

// Turn the rings of letters until every spoke spells a word.
data Options {
  words: cli.File?,  // a list of words to play with, in place of the built-in one
}

Options is cli.Cli { words as "FILE" }

// How long the program has to finish after a signal such as SIGTERM.
const time_to_stop = 5s

// Plays on from the saved progress, or else plays the `fresh` game.
fn resume_and_play(fresh: Game, opening_message: Text?) -> ui.Ending {
  Opened { access, game: saved, was_damaged } = saves.open(fresh.dictionary)
  var app = view.App.new(saved else fresh, opening_message)
  if was_damaged { app.warn(saves.damage_warning) }

  look: wheel.Look = if ScreenIo.palette() is :ansi256 | :true_color { :bands } else { :lines }
  Outcome { ending, is_saved } = match take access {
    :granted(slot) => play_and_save(edit app, slot, look)
    :refused(trouble) => play_without_saving(edit app, trouble, look)
  }

  if not is_saved and should_report_unsaved(ending, was_shown: not app.is_saving()) {
    Log.line("rings: can't save your progress.")
  }

  ending
}

// q always says that progress wasn't saved. Ctrl-C and signals end the game quietly, unless it
// would be news: the screen can't have shown "Not saving" if only the very last save failed.
fn should_report_unsaved(ending: ui.Ending, was_shown: Bool) -> Bool {
  ending is :quit or not was_shown
}

// How play ended, and whether the progress at that moment reached the disk.
data Outcome { ending: ui.Ending, is_saved: Bool }

fn play_without_saving(edit app: view.App, trouble: Trouble, look: wheel.Look) -> Outcome {
  app.note_trouble(trouble)
  ending = ui.run(edit app, (edit draft, edit provider) => with ui.View = edit provider {
    view.show(edit draft, look)
  })

  Outcome { ending, is_saved: false }
}

fn play_and_save(edit app: view.App, take slot: Slot, look: wheel.Look) -> Outcome {
  // This keeps the first deals, and finds out before the first screen whether saving works.
  opening = Progress.of(app.current)
  app.note_trouble(autosave.save(edit slot, opening))

  (posted, noted) = (tasks.Notify.new(), tasks.Notify.new())
  with Outbox = Mail.new(opening, app.trouble, posted, noted) {
    options = ui.Options { redraw_on: noted }
    ending = tasks.cancel_when_with(
      edit slot,
      () => ui.run(edit app, options, (edit draft, edit provider) => with ui.View = edit provider {
        // The timer makes this an event of its own. A key's would clear the warning unseen.
        trouble = Outbox.last_trouble()
        if trouble != draft.trouble and ui.after("trouble", 1ms) { draft.note_trouble(trouble) }
        view.show(edit draft, look)
        Outbox.post(Progress.of(draft.current))
      }),
      (edit lent) => autosave.keep_saving(edit lent, posted),
    )

    last_trouble = autosave.save(edit slot, Progress.of(app.current))
    Outcome { ending, is_saved: last_trouble is none }
  }
}

// Takes over the terminal, plays until the view ends, and then puts the terminal back. The saves
// aren't touched until there's a screen, so a run that's refused leaves them alone.
fn run_on_screen(fresh: Game, opening_message: Text?) -> ui.Ending {
  (ending, received) = terminal.full_screen(time_to_stop, screen => with ScreenIo = screen.io() {
    resume_and_play(fresh, opening_message)
  })

  // If a signal stopped the program, it exits by that signal once main has returned.
  if received is some(signal) { Signals.exit_with_signal(signal) }
  ending
}

fn load_words(file: cli.File?) -> WordFile {
  path = file?.path()
    else return WordFile { dictionary: Dictionary.built_in(), left_out: LeftOut.none_of(0) }

  WordFile.from_bytes(io.read(path))
}

fn refuse_words(left_out: LeftOut) -> u8 {
  lengths: LogLine = "of the same length, from {min_letters} to {max_letters} letters"
  needed: LogLine = "two or more {lengths}, that make nonsense when they're mixed"
  Log.line("rings: can't make a puzzle from those words. It needs {needed}.")
  left_out.report()
  1
}

fn refuse_input() -> u8 {
  reason: LogLine = "the keys come from standard input, so it must be a terminal"
  io.report(1, "rings: {reason}. Words belong in a file.")
}

fn main() -> u8 {
  options = cli.read<Options>("rings") catch e { return cli.report(e) }
  WordFile { dictionary: listed, left_out } = load_words(options.words) catch e {
    return match e {
      io.Error(reason) => io.report(1, "rings: can't read {reason}")
      SavedAsUtf16(_) => io.report(1, "rings: the word file is UTF-16, and must be saved as UTF-8.")
    }
  }

  // A list that the dealer is only sometimes lucky with still plays, once it has a save.
  words = Frozen.of(listed)
  current = Game.new(words, Random.below(Int.max_value()))
    else saves.peek(words)
    else return refuse_words(left_out)
  if not Terminal.is_terminal(:input) { return refuse_input() }

  ending = run_on_screen(current, left_out.notice()) catch e {
    return io.report(1, "rings: can't use the terminal: {e}")
  }

  match ending {
    :quit => {
      left_out.report()
      0
    }
    :interrupted => 130  // as a shell reports Ctrl-C
  }
}
