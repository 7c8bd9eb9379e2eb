// Plays whole games by the keys, and compares the screen with the plain model after each one.
import random
import ./dictionary { Dictionary }
import ./helpers { new_game, words_of }
import ./model { Model, turned }
import ./player { Player }
import ./screen { has_star_in_hub, read_list, read_wheel }

// These share so many letters that lucky words and unplanned wins are common.
const word_list = "BAT CAT HAT BOG COG HOG BAG COT HOT HUT CUB BOLD COLD BAND HAND CORD"

// The levels that those words make, as rings and spokes.
const shapes = [(3, 4), (3, 6), (3, 8), (4, 4), (4, 5)]

const star_rows = ["☆☆☆", "★☆☆", "★★☆", "★★★"]

table Key | bytes: Str {
  up      | helpers.up
  down    | helpers.down
  right   | helpers.right
  left    | helpers.left
  hint    | "h"
  undo    | "u"
  restart | "r"
  new     | "n"
  harder  | "+"
  easier  | "-"
  enter   | "\r"
  other   | "x"
}

type Sitting {
  player: Player,
  model: Model,
  level: Int = 0,
  // The puzzles of the levels that the player has been to, as they were left.
  left: Map<Int, Model> = Map(),
  best: List<Int> = List.filled(shapes.size, 0),
  is_asking: Bool = false,
}

fn Sitting.new(seed: Int) -> Sitting {
  var sitting = Sitting {
    player: Player.of(new_game(Dictionary.parse(word_list), seed)),
    model: Model { words: Set.of(words_of(word_list)), letters: [] },
  }

  sitting.expect_deal(0)
  sitting.expect_screen()
  sitting
}

fn Sitting.press(edit self, key: Key) {
  @player.session.send_keys(key.bytes)
  last_level = shapes.size - 1
  was_asking = @is_asking
  is_used = key is not :other and (key is not :enter or @model.is_won())
  if is_used { @is_asking = false }
  match key {
    :up => @model.selected = min(@model.selected + 1, @model.ring_count() - 1)
    :down => @model.selected = max(@model.selected - 1, 0)
    :right => @model.turn(is_clockwise: true)
    :left => @model.turn(is_clockwise: false)
    :hint => if not @model.is_won() { @expect_hint() }
    :undo => @model.undo()
    :restart => @model.restart()
    :new if @model.past.size > 0 and not @model.is_won() and not was_asking => @is_asking = true
    :new => @expect_deal(@level)
    :harder => if @level < last_level { @expect_level(@level + 1) }
    :easier => if @level > 0 { @expect_level(@level - 1) }
    :enter => if @model.is_won() { @expect_level(min(@level + 1, last_level)) }
    :other => {}
  }

  @best[@level] = max(@best[@level], @model.stars())
  @expect_screen()
}

fn Sitting.expect_level(edit self, level: Int) {
  @left[@level] = @model
  if @left.get(level) is some(kept) and not kept.is_won() {
    @model = kept
    @level = level
  } else {
    @expect_deal(level)
  }
}

// The model can't know what will be dealt, so it takes the letters from the screen.
fn Sitting.expect_deal(edit self, level: Int) {
  letters = @player.letters()
  @model = Model { words: @model.words, letters }
  @level = level
  @model.par = @model.fewest_turns()
  expect (@model.ring_count(), @model.letters.size) == shapes[level] and @model.par > 0
}

// The model makes the turn that the hint names, and has to be one turn nearer for it. It must
// be the selected ring's better turn, if that gains anything.
fn Sitting.expect_hint(edit self) {
  turns_left = @model.fewest_turns() - 1
  (asked, better_way) = (@model.selected, @model.is_hint_clockwise())
  (text, shown) = (@player.frame().text(), @player.letters())
  away = if turns_left == 1 { "1 turn" } else { "{turns_left} turns" }
  for ring in 0..@model.ring_count() {
    for (way, is_clockwise) in [("clockwise", true), ("counterclockwise", false)] {
      // A hint that wins is followed by praise, so only the letters say what it did.
      is_this_turn = if turns_left == 0 {
        turned(@model.letters, ring, is_clockwise) == shown
      } else {
        text.contains("Hint: turned ring {ring + 1} {way}. A win is {away} away.")
      }

      if not is_this_turn { continue }
      if better_way is some(way_wanted) { expect (ring, is_clockwise) == (asked, way_wanted) }
      @model.selected = ring
      @model.turn(is_clockwise)
      @model.hints += 1
      expect @model.fewest_turns() == turns_left
      return
    }
  }

  panic("that isn't a hint that leaves {away}:\n{text}")
}

fn Sitting.expect_screen(edit self) {
  expect read_list(@player.frame()) == @model.spokes()

  // The wheel catches up once its ring has landed.
  while @player.session.next_timeout() is some(wait) {
    @player.session.advance(wait)
    _ = @player.frame()
  }

  frame = @player.frame()
  expect read_wheel(frame, @model.letters.size) == @model.spokes()

  text = frame.text()
  expect has_star_in_hub(frame) == @model.is_won() and text.contains("Solved in") == @model.is_won()
  expect text.contains("Press n again to give up this puzzle.") == @is_asking
  expect text.contains("{star_rows[@model.stars()]} Press Enter") == @model.is_won()
  for count in [
    "Level {@level + 1} of {shapes.size}",
    "Words {@model.word_count()} of {@model.letters.size}",
    "Turns {@model.past.size}, par {@model.par}",
    "Hints {@model.hints}",
    "Best {star_rows[@best[@level]]}",
    "Stars {@best.sum()} of 15",
  ] {
    expect text.lines().any(line => line.trim_end().ends_with(count))
  }
}

type Keys = List<Key> where it.size <= 12

test "the screen follows the rules, whatever keys are pressed" (seed: Int, keys: Keys) {
  set_time_limit(120s)
  var sitting = Sitting.new(seed)
  for key in keys { sitting.press(key) }
}

// Generated keys seldom get past the first levels, or as far as a win.
test "the screen follows the rules at every level, up to a win and after it" {
  set_time_limit(120s)
  var sitting = Sitting.new(each(1, 2)), rng = random.new(1)
  moves: List<Key> = [:up, :up, :down, :right, :left, :hint, :undo]
  for _ in 0..=shapes.size {
    for _ in 0..6 { sitting.press(moves[rng.below(moves.size)]) }
    while not sitting.model.is_won() { sitting.press(:hint) }
    for key in moves { sitting.press(key) }
    sitting.press(:restart)
    while not sitting.model.is_won() { sitting.press(:hint) }
    sitting.press(:enter)
  }
}
