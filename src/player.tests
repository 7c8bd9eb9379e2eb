// Plays the view in a Session, which needs no terminal.
import extra/term_ui as ui
import extra/tui
import ./dictionary { Dictionary }
import ./game { Game }
import ./helpers { down, left, new_game, right, up }
import ./round { Round }
import ./screen { read_list }
import ./solver
import ./view { App }
import ./wheel

// A game, and the screen that it's on.
pub data Player { app: App, session: ui.Session }

pub fn Player.new(take words: Dictionary = Dictionary.built_in()) -> Player {
  Player.of(new_game(words, seed: 7))
}

pub fn Player.of(take current: Game) -> Player {
  Player { app: App.new(current), session: ui.Session.new((80, 24)) }
}

// Returns the text on the screen after these keys are typed.
pub fn Player.press(edit self, keys: Str) -> ignorable Text {
  @session.send_keys(keys)
  @frame().text()
}

// Waits for a spinning ring to land, and returns the screen.
pub fn Player.wait(edit self) -> ignorable Text {
  for _ in 0..wheel.spin_frames {
    @session.advance(view.frame_time)
    @press("")
  }

  @press("")
}

// Makes the best turn with the arrow keys.
pub fn Player.play_best_turn(edit self) {
  turn = solver.hint(@round().puzzle, @round().selected) else panic("it's already solved")
  @press(
    down.repeat(8) + up.repeat(turn.ring) + if turn.direction is :clockwise { right } else { left }
  )
}

// Returns the screen at the winning key, before the last ring has landed.
pub fn Player.win(edit self) -> ignorable Text {
  while not @app.current.is_won() { @play_best_turn() }
  @press("")
}

pub fn Player.round(self) -> Round { @app.current.round() }

pub fn Player.frame(edit self) -> tui.Frame {
  @session.render((edit provider) => with ui.View = edit provider { view.show(edit @app, :bands) })
}

// The line that's above the help on the keys.
pub fn Player.message(edit self) -> Text { @press("").lines()[22].trim() }

pub fn Player.letters(edit self) -> List<List<Char>> {
  read_list(@frame()).map(spoke => spoke.letters)
}

// The ring that the list marks, counting from 1.
pub fn Player.ring(edit self) -> Int { read_list(@frame())[0].marked[0] + 1 }
