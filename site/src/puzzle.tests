// This is a plain model of the heap, which takes the pieces out one at a time.
fn left_after(heap: Str, pipes: [Text]) -> List<u8>? {
  var left = heap.bytes.map(letter => letter)
  for word in pipes {
    for letter in word.bytes { _ = left.remove(try left.find(letter)) }
  }

  left
}

test "a heap holds a word for every note, and eight pieces more" (tune: Tune, number: HeapNumber) {
  puzzle = Puzzle(tune, number)
  expect puzzle.answer.map(word => word_length(word)) == tune.notes().map(note => Int(note.length))
  expect puzzle.answer.all(word => words.everyday.has(word))
  expect left_after(puzzle.heap, puzzle.answer)?.size == 8
}

test "every note has several everyday words to choose from" {
  note = each(Note.all)
  var rng = random.new(1)
  expect Set.of(List.filled_by(30, _ => choose_word(note, edit rng))).size >= 5
}

// Saved games and shared links name a heap by its number, so they rely on this.
test "a heap's number always gives the same pieces" {
  expect Puzzle(:buns, 1).heap == "OCTAVETWICEMIDDLENUOSSUOA"
  expect Puzzle(:buns, 2).heap == "SPURFLUNGMOVETEEAOSAR"
}
