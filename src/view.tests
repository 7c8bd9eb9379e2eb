import ./dictionary { Dictionary, spell }
import ./helpers { down, left, new_game, puzzle_of, right, up }
import ./player { Player }
import ./puzzle { Direction, Position }
import ./screen { has_star_in_hub, read_list, read_wheel }

const to_last_level = "+".repeat(11)

// No built-in puzzle needs more, and those after the win do nothing.
const hints_to_win = "h".repeat(24)

// The levels with 4, 6 and 8 spokes, and the one with the longest words.
fn each_shape() -> Text { "+".repeat(each(0, 1, 2, 11)) }

// The longest words make the tightest wheels, and the built-in list has none.
const longest_words = "balloon cabinet dolphin emerald fortune giraffe harvest journey "
  + "airplane blizzard children dinosaur elephant festival graceful hospital"

// The words on the screen, as if no line had been wrapped.
fn unwrapped(frame: tui.Frame) -> Text { frame.text().words().list().join(" ") }

// ---- The wheel and the list

test "the first screen has the goal, the keys and what each spoke reads" {
  var player = Player.new()
  screen = player.press("")
  expect screen.contains("Level 1 of 12") and screen.contains("Words 0 of 4")
  expect screen.contains("from the center outward") and screen.contains(key_help)
  for spoke, arrow in ["↑", "→", "↓", "←"] {
    letters = player.round().puzzle.reading(spoke).map(letter => spell([letter]))
    expect screen.contains("{arrow} {letters.join(" ")}")
  }
}

test "the help names u and r, and is on one line in 80 by 24" {
  var player = Player.new()
  help = player.press("+".repeat(each(0..12))).lines()[23].trim()
  expect help == key_help and help.contains("u undo") and help.contains("r restart")
}

test "the arrows point along the spokes" {
  expect List.filled_by(6, spoke => arrow(spoke, 6)).join("") == "↑↗↘↓↙↖"
  expect List.filled_by(8, spoke => arrow(spoke, 8)).join("") == "↑↗→↘↓↙←↖"

  // The list has them in that order, from the top.
  var player = Player.new()
  listed = player.press("++")
    .lines()
    .first_items(22)
    .flat_map(line => line.char_list().filter(char => char is '←'..='↙'))
  expect spell(listed) == "↑↗→↘↓↙←↖"
}

test "the wheel and the list both mark the ring that the arrows will turn" {
  var player = Player.new()
  ring = each(0..3)
  player.press(up.repeat(ring))
  before = read_wheel(player.frame(), 4)
  expect before.all(spoke => spoke.marked == [ring]) and read_list(player.frame()) == before

  player.press(right)
  player.wait()
  for spoke, now in read_wheel(player.frame(), 4) {
    var expected = copy before[spoke].letters
    expected[ring] = before[(spoke + 3) % 4].letters[ring]
    expect now.letters == expected
  }
}

test "a lucky word lights up before the win, on the wheel and in the list" {
  // However these are mixed, some spoke is a word.
  var player = Player.new(Dictionary.parse("cat bat hat dog"))
  screen = player.press("")
  expect screen.contains("Words 1 of 4") and screen.contains("a lucky word can be a false trail")

  spokes = read_list(player.frame())
  expect spokes.size == 4 and read_wheel(player.frame(), 4) == spokes
  for spoke in spokes {
    is_word = spell(spoke.letters) is "CAT" | "BAT" | "HAT" | "DOG"
    expect spoke.lit == if is_word { [0, 1, 2] } else { [] }
  }
}

test "the longest words fit in the list, even in wide letters" {
  words = Dictionary.parse("あいうえおかきく さしすせそたちつ")
  var player = Player.of(new_game(words))
  screen = player.press("hhhh")
  expect screen.contains("あいうえおかきく ✓") and screen.contains("さしすせそたちつ ✓")
}

test "the largest wheels show beside their lists in 80 by 24" {
  var player = Player.new(Dictionary.parse(longest_words))
  for _ in 0..6 {
    spokes = read_list(player.frame())
    expect spokes.size == player.round().puzzle.spoke_count()
    expect read_wheel(player.frame(), spokes.size) == spokes
    player.press("+")
  }

  expect player.round().puzzle.ring_count() == 8 and player.round().puzzle.spoke_count() == 8
}

// ---- Keys

test "up picks the next ring out, and right turns it clockwise" {
  var player = Player.new()
  start = player.round().puzzle.position
  player.press(up + right)
  expect player.round().puzzle.position == [start[0], (start[1] + 1) % 4, start[2]]
  expect player.press(left + down + left).contains("Turns 3")
  expect player.round().puzzle.position == [(start[0] + 3) % 4, start[1], start[2]]
}

test "a second key does just what the first does" {
  (first, second) = each(("h", "H"), ("h", "?"), ("n", "N"), ("+", "="), ("u", "U"), ("r", "R"))
  var one = Player.new(), other = Player.new()
  start = one.press(right)
  other.press(right)
  screen = one.press(first)
  expect screen != start and other.press(second) == screen
}

test "only q and Q quit" {
  key = each("q", "Q", "x", "\r")
  var player = Player.new()
  player.press(key)
  expect player.session.has_quit() == (key is "q" | "Q")
}

test "any keys can be played on a screen of any size" (columns: u8, rows: u8, choices: List<u8>) {
  var player = Player.new()
  player.session.resize((Int(columns) / 2, Int(rows) / 4))
  player.press("")
  for choice in choices.first_items(12) {
    events = player.session.active_events()
    player.session.send_event(events[choice % events.size])
    player.press("")
  }
}

// ---- Sliding

test "a turn slides its own ring, the way that it went" {
  var player = Player.new()
  (key, direction) = each((right, Direction.clockwise), (left, Direction.counterclockwise))
  sliding = player.press(up + key)
  expect player.app.spin?.turn == Turn { ring: 1, direction } and player.wait() != sliding

  player.press("h")
  expect player.app.spin?.turn == player.round().last_hint?.turn
}

test "u slides its ring back, and r stops the slide" {
  var player = Player.new()
  player.press(up + right + down + "u")
  expect player.app.spin?.turn == Turn { ring: 1, direction: :counterclockwise }
  player.press("r")
  expect player.app.spin is none
}

test "a new deal or another level stops the spin" {
  var player = Player.new()
  player.press(right + each("nn", "+"))
  expect player.app.spin is none
}

test "the star waits for the last ring to land, and then the screen is still" {
  var player = Player.new()
  player.press("h".repeat(player.round().par))
  expect not has_star_in_hub(player.frame())
  player.wait()
  expect has_star_in_hub(player.frame()) and player.session.next_timeout() is none
  player.press(right)
  expect has_star_in_hub(player.frame())
}

// ---- Undo and restart

test "u takes back each turn and selects its ring, all the way to the deal" {
  var player = Player.new(), earlier = List<List<List<Char>>>()
  player.press(to_last_level)
  for keys in [right, up + left, left] {
    earlier.push(player.letters())
    player.press(keys)
  }

  for (turns, ring) in [(2, 2), (1, 2), (0, 1)] {
    expect player.press("u").contains("Turns {turns},")
    expect player.letters() == earlier[turns] and player.ring() == ring
  }

  screen = player.wait()
  expect player.press("u") == screen
}

test "u and r take back a hint's turn and its message, but not its count" {
  var player = Player.new(Dictionary.parse("frog bird"))
  dealt = player.letters()
  expect player.press("h").contains("Hint:")
  screen = player.press(each("u", "r"))
  expect player.letters() == dealt and player.message() == goal
  expect screen.contains("Turns 0, par 2") and screen.contains("Hints 1")
}

test "after a win u changes nothing, and r gives a second try with nothing to take back" {
  var player = Player.new()
  start = player.press("")
  player.win()
  won = player.wait()
  expect player.press("u") == won
  dealt = player.press("r")
  expect dealt == start.replace("☆", "★").replace("Stars 0", "Stars 3")
    and player.press("u") == dealt
}

// ---- Hints

// Each ring stands that many notches clockwise from a win, which may or may not be the planned one.
fn Player.with_rings_at(take offsets: Position) -> Player {
  wheel_offset = each(0..4)
  puzzle =
    puzzle_of("FROG BIRD LAMP NEST", offsets.map(offset => (offset + wheel_offset).floor_mod(4)))

  current = Game.resume(puzzle.dictionary, [Round.new(puzzle)], level: 0, seed: 1)
    else panic("it has that level")
  Player.of(current)
}

// Selects a ring, counting from 1, and returns what a hint then says.
fn Player.ask_about(edit self, ring: Int) -> Text {
  @press(down.repeat(3) + up.repeat(ring - 1) + "h")
  @message()
}

test "a hint says what it did, until the player turns a ring" {
  var player = Player.new()
  player.press("++++")
  screen = player.press("h")
  expect screen.contains("Hint: turned ring {player.round().selected + 1}")
  expect screen.contains("A win is {player.round().par - 1} turn") and screen.contains("Hints 1")
  expect not player.press(up + down + right).contains("Hint:")
}

test "a hint is named for the way that the arrow keys turn" {
  var player = Player.new()
  var named = Set<Text>()
  for _ in 0..10 {
    player.press("nn")
    before = player.letters()
    player.press("h")
    way = player.message().words().get(4) else panic("there's no hint")
    named.add(way)

    // The opposite key takes it back.
    player.press(if way == "clockwise." { left } else { right })
    expect player.letters() == before
  }

  expect named == Set.of(["clockwise.", "counterclockwise."])
}

test "a hint turns only the selected ring, which stays selected" {
  var player = Player.new(Dictionary.parse("frog bird"))
  ring = each(0..4)
  player.press("n".repeat(each(0..4)) + up.repeat(ring))
  var letters = player.letters()
  (letters[0][ring], letters[1][ring]) = (letters[1][ring], letters[0][ring])

  screen = player.press(each("h", "H", "?"))
  expect player.letters() == letters and player.ring() == ring + 1
  expect player.message() == "Hint: turned ring {ring + 1} clockwise. A win is 1 turn away."
  expect screen.contains("Turns 1,") and screen.contains("Hints 1")
}

test "a hint turns the selected ring the way that leaves fewer turns" {
  var player = Player.with_rings_at([-1, 0, 0, 1])
  expect player.ask_about(4) == "Hint: turned ring 4 counterclockwise. A win is 1 turn away."
  player.press("u")
  expect player.ask_about(1) == "Hint: turned ring 1 clockwise. A win is 1 turn away."
}

test "of two wins that are as near, a hint heads for the one that the selected ring can help" {
  var player = Player.with_rings_at([0, 0, -1, -1])
  expect player.ask_about(2) == "Hint: turned ring 2 counterclockwise. A win is 1 turn away."
  player.press("u")
  expect player.ask_about(4) == "Hint: turned ring 4 clockwise. A win is 1 turn away."
}

test "a hint goes clockwise if both ways are as good, and changes nothing after a win" {
  var player = Player.with_rings_at([0, 0, 2, 0])
  expect player.ask_about(3) == "Hint: turned ring 3 clockwise. A win is 1 turn away."
  player.press("h")
  expect player.app.spin?.turn == Turn { ring: 2, direction: :clockwise }
  won = player.wait()
  expect won.contains("Solved in 2 turns, with 2 hints. ★☆☆") and won.contains("Hints 2")
  expect player.press("h") == won
}

test "if the selected ring is in place, a hint turns one that isn't, and selects it" {
  var player = Player.with_rings_at([-1, 0, 0, 1])
  expect player.ask_about(each(2, 3)) == "Hint: turned ring 1 clockwise. A win is 1 turn away."
  expect player.ring() == 1
}

// ---- Wins and stars

test "a win lights every spoke, and only then does Enter go on to the next level" {
  var player = Player.new()
  expect player.press("\r").contains("Level 1 of")
  screen = player.win()
  expect screen.contains("Perfect!") and screen.count("✓") == 4
  expect player.press("\r").contains("Level 2 of")
}

test "only a win in par with no hints is perfect" {
  var player = Player.new()
  par = player.round().par
  (detour, hints, praise) = each(
    ("", 0, "Perfect! Solved in just {par} turns. ★★★"),
    (right + left, 0, "Solved in {par + 2} turns! ★★☆"),
    ("h", 1, "Solved in {par} turns, with 1 hint. ★☆☆"),
    (right + left + "hh", 2, "Solved in {par + 2} turns, with 2 hints. ★☆☆"),
    ("hu", 1, "Solved in {par} turns, with 1 hint. ★☆☆"),
    ("hr", 1, "Solved in {par} turns, with 1 hint. ★☆☆"),
    (right + "u" + left + "r", 0, "Perfect! Solved in just {par} turns. ★★★"),
  )

  player.press(detour)
  player.win()
  expect player.round().hints == hints
  expect player.message() == "{praise} Press Enter for the next level."
}

test "a second try can earn more stars, and a worse win takes none away" {
  var player = Player.new(Dictionary.parse("frog bird"))
  expect player.press(right + right).contains("Stars 0 of 3")
  player.win()
  screen = player.wait()
  expect screen.contains("Solved in 4 turns! ★★☆") and screen.contains("Stars 2 of 3")
  expect player.press("u") == screen and player.press("r").contains("Best ★★☆")

  expect player.win().contains("Perfect!") and player.press("").contains("Stars 3 of 3")
  last = player.press("\rhh")
  expect last.contains("2 hints. ★☆☆")
    and last.contains("Best ★★★")
    and last.contains("Stars 3 of 3")
}

test "the total adds up each level's best" {
  var player = Player.new()
  player.win()
  player.press("\r" + right + left)
  player.win()
  screen = player.press("\r")
  expect screen.contains("Stars 5 of 36") and screen.contains("Best ☆☆☆")
  expect player.press("-").contains("Best ★★☆")
}

// ---- Levels

test "the levels stop at both ends, and a win at the last deals another" {
  var player = Player.new()
  expect player.press("-").contains("Level 1 of")
  expect player.press("+".repeat(15)).contains("Level 12 of")
  expect player.press(hints_to_win).contains("Press Enter for another puzzle.")
  expect player.press("\r").contains("Level 12 of") and not player.app.current.is_won()
  expect player.press("-").contains("Level 11 of")
}

test "after a win at the last level, + changes nothing, and Enter deals and keeps the best" {
  var player = Player.new()
  player.press(to_last_level + hints_to_win)
  won = player.wait()
  expect won.contains("Solved in") and player.press("+") == won and player.press("=") == won

  words = player.round().puzzle.words
  screen = player.press("\r")
  expect ["Level 12 of 12", "Turns 0,", "Hints 0", "Best ★☆☆"].all(text => screen.contains(text))
  expect player.round().puzzle.words != words
}

test "a level's puzzle is as it was left, whichever key comes back to it" {
  var player = Player.new()
  player.press("++++h" + up)
  screen = player.wait()
  (keys, stars) =
    each(("-" + right + "+", 0), ("+" + right + "-", 0), ("-" + hints_to_win + "\r", 1))

  player.press(keys)
  expect player.wait() == screen.replace("Stars 0", "Stars {stars}") and screen.contains("Hint:")
  expect player.press("u").contains("Turns 0,")
}

test "a level that was won has a new puzzle on the way back, but - at the first deals nothing" {
  var player = Player.new()
  words = player.round().puzzle.words
  expect player.press(hints_to_win + "-").contains("Solved in")
  screen = player.press("+-")
  expect screen.contains("Turns 0,") and screen.contains("Hints 0")
  expect player.round().puzzle.words != words
}

// ---- New puzzles

const question = "Press n again to give up this puzzle."

test "n deals again at the same level" {
  var player = Player.new()
  first_words = player.round().puzzle.words
  expect player.press("n").contains("Level 1 of") and player.round().puzzle.words != first_words
}

test "n asks before it gives up a puzzle that has been started" {
  var player = Player.new()
  player.press(to_last_level + each(right, "h") + down.repeat(6))
  letters = player.letters()
  player.press("n")
  expect player.letters() == letters and player.message() == question
  player.press(up)
  expect player.ring() == 2 and player.message() != question
  player.press("n")
  expect player.letters() == letters and player.message() == question

  // Neither of these is a key that the game uses, before a win.
  player.press("x\r")
  for key in ["N", "n"] {
    words = player.round().puzzle.words
    screen = player.press(key)
    expect screen.contains("Turns 0,") and screen.contains("Hints 0")
    expect player.round().puzzle.words != words and player.message() == goal
  }
}

test "any other key that the game uses cancels the question, and does its usual job" {
  var usual = Player.new(), player = Player.new()
  usual.press(right)
  player.press(right + "n")
  for key in [each(up, down, left, right, "h", "u", "r", "+", "-"), "n"] {
    expect player.press(key) == usual.press(key)
  }
}

test "n deals at once after a win, or when every turn has been taken back" {
  var player = Player.new()
  words = player.round().puzzle.words
  expect player.press(each(hints_to_win, "hu", "hr") + "n").contains("Hints 0")
  expect player.round().puzzle.words != words
}

// ---- The opening message, warnings and "Not saving"

test "the opening message stays until a key that the game uses, and doesn't come back" {
  opening = "Left out 3 of 7 entries. They're listed when you quit."
  var usual = Player.new(), player = Player.new()
  player.app.opening_message = opening
  player.press("x \r")
  player.wait()
  player.session.resize((30, 24))
  expect unwrapped(player.frame()).contains(opening)
  player.session.resize((80, 24))
  expect player.message() == opening

  for key in [each(up, down, left, right, "h", "H", "?", "n", "N", "+", "=", "-", "u", "r"), "n"] {
    expect player.press(key) == usual.press(key)
  }
}

test "warnings hide neither the message nor the largest wheel, and go at any key" {
  // There are only two at once after a damaged save, and then the game is at its first level.
  (keys, warnings) = each(("+++++", "Unsaved."), ("", "Damaged. Unsaved."))
  words = if keys == "" {
    longest_words.words().filter(word => word.size == 8).join(" ")
  } else {
    copy longest_words
  }

  var player = Player.new(Dictionary.parse(words))
  player.press(keys)
  player.app.opening_message = "Left out 1 of 4 entries."
  usual = player.press("")
  for warning in warnings.words() { player.app.warn(warning) }
  expect player.round().puzzle.ring_count() == 8 and player.press("").contains("•")
  expect unwrapped(player.frame()).contains("{warnings} Left out 1 of 4 entries. ↑↓ ring")
  expect player.press("x") == usual
}

test "Not saving gives way to nothing but the list" {
  set_time_limit(120s)
  var usual = Player.new(), player = Player.new()
  player.app.note_trouble(:cant_save)
  keys = each_shape() + "x"
  usual.press(keys)
  player.press(keys)
  for columns in [22, 40, 80] {
    for rows in 4..=24 {
      usual.session.resize((columns, rows))
      player.session.resize((columns, rows))
      has_spare_row = ["Turns 0", "q quit"].any(text => unwrapped(usual.frame()).contains(text))
      expect player.press("").contains("Not saving") == has_spare_row
      expect read_list(player.frame()) == read_list(usual.frame())
    }
  }
}

// ---- Small windows

test "a window that's too small for the wheel says so, and the list can still be played" {
  var player = Player.new()
  player.session.resize((40, 20))
  screen = player.press(to_last_level + up)
  expect screen.contains("Enlarge the window") and screen.contains("to see the rings.")
  expect read_list(player.frame()).count(spoke => spoke.marked == [1]) == 8
  expect player.press(hints_to_win).count("✓") == 8
}

test "a short window still lists all eight spokes" {
  var player = Player.new()
  player.press("++")
  spokes = read_list(player.frame())
  player.session.resize((80, 12))
  expect spokes.size == 8 and read_list(player.frame()) == spokes
}

test "a window lists the whole puzzle, or else none of it and asks for more room" {
  set_time_limit(120s)
  var player = Player.new()
  player.press(each_shape() + "h")
  spokes = read_list(player.frame())
  for columns in [12, 21, 22, 30, 39, 40, 61, 62, 71, 72, 80] {
    for rows in 2..=24 {
      player.session.resize((columns, rows))
      frame = player.frame()
      if read_list(frame) == spokes { continue }
      expect read_list(frame).is_empty() and frame.text().contains("Enlarge the")

      // It only gives up if there's really no room beside what it has to say.
      expect columns < 22 or rows < spokes.size + if columns < 72 { 6 } else { 1 }
    }
  }
}

test "a narrow window still says which key goes on after a win" {
  var player = Player.new()
  player.session.resize((50, 24))
  player.press("h".repeat(player.round().par))
  expect unwrapped(player.frame()).contains("Press Enter for the next level.")
}

test "a narrow window still says why it has no wheel" {
  var player = Player.new()
  player.session.resize((32, 24))
  screen = player.press("")
  expect screen.contains("Enlarge the window") and screen.contains("to see the rings.")
}

test "a window that can be played in says all that a wide one does, and explains a missing wheel" {
  set_time_limit(120s)
  var player = Player.new()
  player.press(each_shape() + "h".repeat(each(0, 1, 24)))
  player.wait()
  message = player.message()
  for columns in [22, 23, 26, 32, 39, 40, 50, 61, 62, 71, 72] {
    for rows in [9, 12, 14, 24] {
      player.session.resize((columns, rows))
      frame = player.frame()
      if read_list(frame).is_empty() { continue }
      text = unwrapped(frame)
      expect text.contains(message) and not text.contains("…")

      // A star that's alone is the hub's, since those that are earned come in a row of three.
      has_wheel = text.contains("•") or text.replace("★☆☆", "").contains("★")
      expect has_wheel != (text.contains("Enlarge the window") and text.contains("see the rings."))
    }
  }
}

test "the stars show at every level in 80 by 24, and give way to the list in a small window" {
  var player = Player.new()
  screen = player.press("+".repeat(each(0..12)))
  expect screen.contains("Stars 0 of 36") and screen.contains("Best ☆☆☆")
  spokes = read_list(player.frame())
  player.session.resize((80, spokes.size + 6))
  small = player.press("")
  expect read_list(player.frame()) == spokes and small.contains("Turns 0")
  expect not small.contains("Stars") and not small.contains("Best")
}

test "the list stays where it is when the message changes" {
  var player = Player.new()
  player.session.resize((each(22, 30, 40, 50, 65, 80), each(14, 23, 24)))
  var places = Set<Int?>()
  for _ in 0..=player.round().par {
    places.add(player.press("").lines().find_where(line => line.contains("↑ ")))
    player.press("h")
  }

  expect places.size == 1 and not places.has(none)
}

test "there's a gap between the list and whatever is beside it" {
  set_time_limit(120s)
  var player = Player.new()
  player.press(each_shape())
  player.session.resize((40, 12))
  expect player.press("").contains("Enlarge the window ")
  for columns in [22, 39, 40, 41, 50, 60] {
    for rows in [12, 16, 24] {
      player.session.resize((columns, rows))
      frame = player.frame()
      for line in frame.text().lines() {
        chars = line.char_list()
        if chars.find_last_where(char => char is '←'..='↙') is some(at)
            and not line.contains("turn") {
          expect chars[at - 1] == ' '
        }
      }
    }
  }
}
