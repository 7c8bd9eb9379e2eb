import random
import ./dictionary { spell }
import ./helpers { puzzle_of, readings }

// The plain model: tries every turn from every position reached so far, until one of them wins.
fn fewest_turns(start: Puzzle) -> Int {
  var seen = Set.of([start.position]), reached: List<Puzzle> = [start], turns = 0
  while not reached.any(puzzle => puzzle.is_solved()) {
    var next = List<Puzzle>()
    for puzzle in reached {
      for ring in 0..puzzle.ring_count() {
        for direction in Direction.all {
          turned = puzzle.turned(Turn { ring, direction })
          if seen.add(turned.position) { next.push(turned) }
        }
      }
    }

    reached = next
    turns += 1
  }

  turns
}

// With only three letters, unplanned wins, ties and repeated letters are all common.
fn crowded_puzzle(seed: Int) -> Puzzle {
  var rng = random.new(seed)
  rings = rng.between(3, 4)
  spokes = rng.between(2, 6)
  words = List.filled_by(
    spokes + rng.below(30),
    _ => spell(List.filled_by(rings, _ => "ABC".char_list()[rng.below(3)])),
  )
  position = List.filled_by(rings, _ => rng.below(spokes))
  puzzle_of(words[..spokes].join(" "), position, others: words[spokes..].join(" "))
}

test "a solved puzzle has no hint" {
  expect hint(puzzle_of("CAT DOG HEN PIG", [2, 2, 2]), each(0..3)) is none
}

test "a hint turns the odd ring out, the short way around, whichever ring is asked for" {
  ring = each(0..3)
  expect hint(puzzle_of("CAT DOG HEN PIG", [0, 3, 0]), ring)
    == Turn { ring: 1, direction: :clockwise }
  expect hint(puzzle_of("CAT DOG HEN PIG", [3, 2, 2]), ring)
    == Turn { ring: 0, direction: :counterclockwise }
}

test "a hint passes over a ring whose turns would leave a win just as far away" {
  puzzle = puzzle_of("FROG BIRD LAMP", [0, 1, 2, 0])
  for direction in Direction.all {
    expect fewest_turns(puzzle.turned(Turn { ring: 3, direction })) == fewest_turns(puzzle)
  }

  expect hint(puzzle, 3) == Turn { ring: 1, direction: :counterclockwise }
}

test "a hint heads for an unplanned win if that's nearer" {
  expect nearest_win(puzzle_of("CAT DOG HEN PIG", [2, 1, 0])).turns == 2

  var puzzle = puzzle_of("CAT DOG HEN PIG", [2, 1, 0], others: "HAT POG CEN DIG")
  puzzle.turn(hint(puzzle, each(0..3)) else panic("it isn't solved"))
  expect readings(puzzle) == "HAT POG CEN DIG"
}

test "each hint takes one off the fewest turns that a win needs" (seed: Int) {
  var puzzle = crowded_puzzle(seed), rng = random.new(seed)
  for left in reverse 0..fewest_turns(puzzle) {
    expect nearest_win(puzzle).turns == left + 1
    puzzle.turn(hint(puzzle, rng.below(puzzle.ring_count())) else panic("it isn't solved"))
    expect fewest_turns(puzzle) == left
  }

  expect puzzle.is_solved() and hint(puzzle, 0) is none
}

test "a hint turns the ring that's asked for the better way, unless neither way gains" (seed: Int) {
  puzzle = crowded_puzzle(seed)
  before = fewest_turns(puzzle)
  for ring in 0..puzzle.ring_count() {
    right = Turn { ring, direction: :clockwise }
    left = Turn { ring, direction: :counterclockwise }
    (by_right, by_left) = (fewest_turns(puzzle.turned(right)), fewest_turns(puzzle.turned(left)))
    if min(by_right, by_left) < before {
      expect hint(puzzle, ring) == if by_right <= by_left { right } else { left }
    } else {
      expect hint(puzzle, ring)?.ring != ring
    }
  }
}
