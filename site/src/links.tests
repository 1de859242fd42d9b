test "an organ reads back from its link" (
  tune: Classic,
  number: HeapNumber,
  is_left_out: [Bool; 9],
) {
  puzzle = Puzzle(:classic(tune), number)
  pipes: List<Text> =
    List.filled_by(puzzle.answer.size, i => if is_left_out[i] { "" } else { puzzle.answer[i] })
  organ = Organ.rebuilt(puzzle, pipes)
  expect read(write(organ)) == organ
}

test "a link with no such tune or heap is refused" {
  expect read(each("", "buns", "polka.1", "buns.0", "buns.x", "buns.1000000")) is none
}

expect read("buns.1.COW.TWICE.XYZZY")?.pipes == ["COW", "", ""]
