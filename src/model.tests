// A slow, plain version of one puzzle, written from the rules. It has only the letters that a
// player can see, and shares no code with the game.
import ./screen { SeenSpoke }

// The letters of each spoke, clockwise from the top.
pub type Letters = List<List<Char>>

pub data Model {
  words: Set<List<Char>>,
  letters: Letters,
  selected: Int = 0,
  // For each turn, the letters as they were before it, and the ring that it turned.
  past: List<(Letters, Int)> = [],
  hints: Int = 0,
  par: Int = 0,
}

pub fn Model.ring_count(self) -> Size { @letters[0].size }
pub fn Model.word_count(self) -> Int { @letters.count(spoke => @words.has(spoke)) }
pub fn Model.is_won(self) -> Bool { @word_count() == @letters.size }

pub fn Model.stars(self) -> Int {
  match (@is_won(), @hints, @past.size - @par) {
    (false, _, _) => 0
    (true, 0, 0) => 3
    (true, 0, _) => 2
    else => 1
  }
}

pub fn Model.turn(edit self, is_clockwise: Bool) {
  if @is_won() { return }
  @past.push((@letters, @selected))
  @letters = turned(@letters, @selected, is_clockwise)
}

pub fn Model.undo(edit self) {
  if @is_won() { return }
  (letters, ring) = @past.pop() else return
  @letters = letters
  @selected = ring
}

pub fn Model.restart(edit self) {
  if @past.first() is some((dealt, _)) { @letters = dealt }
  @past = []
  @selected = 0
}

pub fn turned(letters: Letters, ring: Int, is_clockwise: Bool) -> Letters {
  var after = copy letters
  for spoke in 0..letters.size {
    next = (spoke + 1) % letters.size
    if is_clockwise {
      after[next][ring] = letters[spoke][ring]
    } else {
      after[spoke][ring] = letters[next][ring]
    }
  }

  after
}

// Tries every turn from every position reached so far, until one of them wins.
pub fn Model.fewest_turns(self) -> Int {
  var seen = Set.of([@letters]), reached: List<Letters> = [@letters], turns = 0
  while not reached.any(letters => letters.all(spoke => @words.has(spoke))) {
    if reached.is_empty() { panic("the puzzle can't be solved") }
    var next = List<Letters>()
    for letters in reached {
      for ring in 0..@ring_count() {
        for is_clockwise in [true, false] {
          after = turned(letters, ring, is_clockwise)
          if seen.add(after) { next.push(after) }
        }
      }
    }

    reached = next
    turns += 1
  }

  turns
}

// Whether the better way to turn the selected ring is clockwise, which it is in a tie. Returns none
// if even the better way brings no win nearer.
pub fn Model.is_hint_clockwise(self) -> Bool? {
  by_right = Model { ..self, letters: turned(@letters, @selected, true) }.fewest_turns()
  by_left = Model { ..self, letters: turned(@letters, @selected, false) }.fewest_turns()
  if min(by_right, by_left) < @fewest_turns() { by_right <= by_left } else { none }
}

// What the wheel and the list should both show. No ring is marked once they've locked.
pub fn Model.spokes(self) -> List<SeenSpoke> {
  @letters.map(letters => SeenSpoke {
    letters,
    lit: if @words.has(letters) { List.filled_by(letters.size, ring => ring) } else { [] },
    marked: if @is_won() { [] } else { [@selected] },
  })
}
