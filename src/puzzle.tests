import ./helpers { puzzle_of, readings }

test "a clockwise turn carries one ring's letters to the next spoke" {
  var puzzle = puzzle_of("CAT DOG HEN PIG", [0, 0, 0])
  puzzle.turn(Turn { ring: 0, direction: :clockwise })
  expect readings(puzzle) == "PAT COG DEN HIG"
  puzzle.turn(Turn { ring: 2, direction: :counterclockwise })
  expect readings(puzzle) == "PAG CON DEG HIT"
}

test "a full circle of turns changes nothing" {
  var puzzle = puzzle_of("CAT DOG HEN PIG", [1, 3, 0])
  turn = Turn { ring: each(0..3), direction: each(Direction.all) }
  for _ in 0..4 { puzzle.turn(turn) }
  expect puzzle.position == [1, 3, 0]
}

test "the planned words win, whichever way the whole wheel faces" {
  offset = each(0..4)
  expect puzzle_of("CAT DOG HEN PIG", [offset, offset, offset]).is_solved()
}

test "lucky words light their spokes, but aren't a win while any spoke is nonsense" {
  puzzle = puzzle_of("CAT DOG HEN PIG", [1, 0, 0], others: "PAT COG DEN")
  expect puzzle.is_lit(0) and not puzzle.is_lit(3)
  expect puzzle.lit_count() == 3 and not puzzle.is_solved()
}

test "words that weren't planned win too" {
  puzzle = puzzle_of("CAT DOG", [1, 0, 0], others: "DAT COG")
  expect readings(puzzle) == "DAT COG" and puzzle.is_solved()
}

test "a word that reads from the outside in doesn't count" {
  expect puzzle_of("CAT DOG", [1, 0, 0], others: "TAD GOC").lit_count() == 0
}
