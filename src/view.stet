// What the screen shows, and what each key does.
import unicode
import extra/term_ui as ui
import extra/tui { Run, Style }
import ./game { Game }
import ./puzzle { Direction, Turn }
import ./round { Round, Stars, max_stars }
import ./saves { Trouble }
import ./wheel { Look, Spin }

pub const frame_time = 25ms

// This includes a blank column on its left.
const sidebar_columns = 22
const arrows: List<Text> = ["↑", "↗", "→", "↘", "↓", "↙", "←", "↖"]
const goal = "Turn the rings until every spoke spells a word, from the center outward."
const key_help = "↑↓ ring  ←→ turn  u undo  r restart  h hint  n new puzzle  +/- level  q quit"

const faint = Style { dim: true }
const success = Style { color: :green, bold: true }
const alert = Style { color: :yellow, bold: true }

pub type App {
  pub readonly current: Game,
  // This takes the place of the usual message until a key is used.
  opening_message: Text?,
  // What has gone wrong with saving. These go above the message, until the next key.
  warnings: List<Text> = [],
  // Why progress isn't being saved, if it isn't.
  pub readonly trouble: Trouble? = none,
  // n was pressed once, and a second one gives the puzzle up.
  is_confirming: Bool = false,
  spin: Spin? = none,
}

pub fn App.new(take current: Game, take opening_message: Text? = none) -> App {
  App { current, opening_message }
}

pub fn App.warn(edit self, warning: Str) { @warnings.push(warning) }

pub fn App.note_trouble(edit self, trouble: Trouble?) {
  @trouble = trouble
  if trouble is some(reason) { @warn(reason.message) }
}

pub fn App.is_saving(self) -> Bool { @trouble is none }

fn App.turned(edit self, turn: Turn?) {
  if turn is some(made) { @spin = Spin { turn: made } }
}

fn App.restart(edit self) {
  @current.restart()
  @spin = none
}

fn App.go_to(edit self, level: Int) {
  @current.go_to(level)
  @spin = none
}

fn App.deal(edit self) {
  @current.deal(@current.level)
  @spin = none
}

fn App.message(self) -> Text {
  if @is_confirming { return "Press n again to give up this puzzle." }
  @opening_message else usual_message(@current)
}

// This runs again after every key or timer, so change the state only inside a handler, such as
// `if ui.is_pressed(…)` or `if ui.every(…)`.
pub fn show(edit app: App, look: Look) {
  draw(app, look)
  handle_keys(edit app)
  if app.spin is some(spin) and ui.every("spin", frame_time) {
    app.spin = if spin.frames_left > 1 {
      Spin { ..spin, frames_left: spin.frames_left - 1 }
    } else {
      none
    }
  }
}

// A small window gives its room to the list of spokes and the message before anything else.
fn draw(app: App, look: Look) {
  round = app.current.round()
  message = app.message()
  ui.with_size((columns, rows) => {
    // The goal is the longest message. Keeping room for it stops the wheel from jumping.
    message_rows = max(wrapped_rows(goal, columns), wrapped_rows(message, columns))
    warning_rows = app.warnings.sum(warning => wrapped_rows(warning, columns))
    is_narrow = columns < sidebar_columns + wheel.notice_columns
    notice_rows = if is_narrow { wheel.notice.size } else { 0 }
    spare_rows = rows - notice_rows - round.puzzle.spoke_count() - warning_rows - message_rows
    if columns < sidebar_columns or spare_rows < 0 {
      ui.text("Enlarge the window to play.")
      return
    }

    if is_narrow {
      for line in wheel.notice { ui.label(line) }
    }

    ui.row(height: :fill, gap: 1, () => {
      if is_narrow {
        ui.spacer()
      } else {
        ui.canvas(
          (edit frame) => wheel.draw(edit frame, round.puzzle, round.selected, look, app.spin)
        )
      }

      sidebar(app)
    })

    for warning in app.warnings { ui.text(warning, style: alert, align: :center) }
    style = if app.current.is_won() { success } else { Style {} }
    ui.column(height: :fixed(message_rows), () => {
      ui.text(message, style: style, align: :center)
    })

    // The help gives way to "Not saving", but to none of the sidebar's other extras.
    not_saving_rows = if app.is_saving() { 0 } else { 1 }
    if spare_rows - not_saving_rows >= wrapped_rows(key_help, columns) {
      ui.text(key_help, style: faint, align: :center)
    }
  })
}

fn wrapped_rows(text: Str, columns: Size) -> Size { tui.wrap([Run { text }], columns).size }

// What a key that the game uses asks for.
type Command =
  | select_outer
  | select_inner
  | turn(Direction)
  | hint
  | undo
  | restart
  | deal
  | level_up
  | level_down
  | go_on
  | quit

// Any key at all takes the warnings away. The opening message and the question about n stay until
// a command, even one that changes nothing.
fn handle_keys(edit app: App) {
  if is_any_key_pressed() { app.warnings.clear() }
  command = pressed_command(app.current.is_won()) else return
  app.opening_message = none
  app.is_confirming = app.should_ask_before(command)
  if not app.is_confirming { app.carry_out(command) }
}

// This leaves the key for `pressed_command`.
fn is_any_key_pressed() -> Bool {
  var is_pressed = false
  ui.intercept_keys(event => {
    if event is :key(_, _) { is_pressed = true }
    false
  })

  is_pressed
}

fn pressed_command(is_won: Bool) -> Command? {
  if ui.is_pressed(:up) { return :select_outer }
  if ui.is_pressed(:down) { return :select_inner }
  if ui.is_pressed(:right) { return :turn(:clockwise) }
  if ui.is_pressed(:left) { return :turn(:counterclockwise) }
  if is_typed("hH?") { return :hint }
  if is_typed("uU") { return :undo }
  if is_typed("rR") { return :restart }
  if is_typed("nN") { return :deal }
  if is_typed("+=") { return :level_up }
  if is_typed("-") { return :level_down }
  if is_won and ui.is_pressed(:enter) { return :go_on }
  if is_typed("qQ") { return :quit }
  none
}

fn is_typed(keys: Str) -> Bool { keys.char_list().any(key => ui.is_pressed(:char(key))) }

// n is beside h, so a slip mustn't throw away a puzzle that has been started. A second n does.
fn App.should_ask_before(self, command: Command) -> Bool {
  command is :deal and not @is_confirming and @current.round().turns() > 0 and not @current.is_won()
}

fn App.carry_out(edit self, command: Command) {
  (level, is_last) = (@current.level, @current.is_last_level())
  match command {
    :select_outer => @current.select_outer()
    :select_inner => @current.select_inner()
    :turn(direction) => @turned(@current.turn(direction))
    :hint => @turned(@current.take_hint())
    :undo => @turned(@current.undo())
    :restart => @restart()
    :deal => @deal()
    :level_up => if not is_last { @go_to(level + 1) }
    :level_down => if level > 0 { @go_to(level - 1) }
    :go_on => @go_to(if is_last { level } else { level + 1 })
    :quit => ui.quit()
  }
}

// The sidebar's lines other than the list of spokes, from the most important to the least. In a
// short window, the last gives way first.
type Extra =
  | not_saving
  | turns
  | level
  | hints
  | words
  | title
  | stars
  | best
  | gap_below_list
  | gap_above_list

fn extras_that_fit(rows: Size, is_saving: Bool) -> List<Extra> {
  var extras = Extra.all.filter(extra => extra is not :not_saving or not is_saving)
  extras.truncate(rows)
  extras
}

fn sidebar(app: App) {
  current = app.current
  round = current.round()
  spokes = round.puzzle.spoke_count()
  ui.with_size(width: :fixed(sidebar_columns - 1), (_, rows) => {
    shown = extras_that_fit(max(rows - spokes, 0), app.is_saving())
    ui.spacer()
    if shown.has(:title) {
      ui.label("Spinning Letter Rings", style: Style { bold: true })
    }

    if shown.has(:level) {
      ui.label("Level {current.level + 1} of {current.level_count()}")
    }

    if shown.has(:gap_above_list) { ui.label("") }
    for spoke in 0..spokes { ui.styled_text(spoke_line(round, spoke), wraps: false) }
    if shown.has(:gap_below_list) { ui.label("") }

    if shown.has(:words) { ui.label("Words {round.puzzle.lit_count()} of {spokes}") }
    if shown.has(:turns) { ui.label("Turns {round.turns()}, par {round.par}") }
    if shown.has(:hints) { ui.label("Hints {round.hints}") }
    if shown.has(:best) { ui.label("Best {star_row(round.best)}") }
    if shown.has(:stars) {
      ui.label("Stars {current.total_stars()} of {current.possible_stars()}")
    }

    if shown.has(:not_saving) { ui.label("Not saving", style: alert) }
    ui.spacer()
  })
}

fn star_row(stars: Stars) -> Text { "★".repeat(stars) + "☆".repeat(max_stars - stars) }

// A spoke written from left to right, since half of those on the wheel run backward.
fn spoke_line(round: Round, spoke: Int) -> List<Run> {
  is_lit = round.puzzle.is_lit(spoke)
  style = if is_lit { success } else { Style {} }
  var runs: List<Run> = [Run { text: arrow(spoke, round.puzzle.spoke_count()), style: faint }]
  for ring, letter in round.puzzle.reading(spoke) {
    is_selected = ring == round.selected and not round.puzzle.is_solved()

    // Each letter gets two columns, and a wide one needs both.
    if unicode.char_width(letter) == 1 { runs.push(Run { text: " " }) }
    runs.push(Run { text: "{letter}", style: Style { ..style, reverse: is_selected } })
  }

  if is_lit { runs.push(Run { text: " ✓", style }) }
  runs
}

// The arrow that points most nearly along a spoke.
fn arrow(spoke: Int, spokes: Int) -> Text {
  arrows[(2 * spoke * arrows.size + spokes) / (2 * spokes)]
}

fn usual_message(current: Game) -> Text {
  round = current.round()
  if current.is_won() {
    next = if current.is_last_level() { "another puzzle" } else { "the next level" }
    return "{praise(round)} {star_row(round.stars())} Press Enter for {next}."
  }

  if round.last_hint is some(hint) {
    return "Hint: turned ring {hint.turn.ring + 1} {hint.turn.direction.label}. "
      + "A win is {hint.turns_left.with_noun("turn", "turns")} away."
  }

  if round.puzzle.lit_count() > 0 {
    return "Some spokes are lit, but a lucky word can be a false trail."
  }

  goal
}

fn praise(round: Round) -> Text {
  turns = round.turns().with_noun("turn", "turns")
  if round.hints > 0 {
    return "Solved in {turns}, with {round.hints.with_noun("hint", "hints")}."
  }

  if round.stars() == max_stars { "Perfect! Solved in just {turns}." } else { "Solved in {turns}!" }
}
