import codec
import sha256

// This is a plain model of the heap, which takes the pieces out one at a time.
fn left_after(heap: Str, pipes: [Text]) -> List<u8>? {
  var left = heap.bytes.map(letter => letter)
  for word in pipes {
    for letter in word.bytes { _ = left.remove(try left.find(letter)) }
  }

  left
}

test "a heap holds a word for every note, and eight pieces more" (tune: Tune, number: HeapNumber) {
  puzzle = Puzzle(tune, number)
  expect puzzle.answer.map(word => word_length(word)) == tune.notes().map(note => Int(note.length))
  expect puzzle.answer.all(word => words.everyday.has(word))
  expect left_after(puzzle.heap, puzzle.answer)?.size == 8
}

test "every note has several everyday words to choose from" {
  note = each(Note.all)
  var rng = random.new(1)
  expect Set.of(List.filled_by(30, _ => choose_word(note, edit rng))).size >= 5
}

// Saved games and shared links name a heap by its number, so they rely on this.
test "a heap's number always gives the same pieces" {
  expect Puzzle(:buns, 1).heap == "OCTAVETWICEMIDDLENUOSSUOA"
  expect Puzzle(:buns, 2).heap == "SPURFLUNGMOVETEEAOSAR"
}

test "the last heap of every tune has the pieces that it has always had" {
  expect Tune.all.map(tune => Puzzle(tune, 999_999).heap) == [
    "SPURDRAWNSHEAROUINAIDU",
    "RURALBOOTHNUDGEFOLKNENDERSO",
    "SKETCHOFTENMIDDLESCARFBROADSUIDLNEE",
    "NOTICEREDUCEVILLARIGIDSITSUIEDTEE",
    "SQUIDPAINTLEGENDBECOMEOATHBOILESIIAEEA",
    "STUMBLECOWBOYRUBBERTRAYTHICKTUGEEISAEDN",
    "SPRINTYEASTOFTENSKIPLENTSITFIREAAOATTET",
    "RURALATTACKSONGYANKSITKINDFOAMCLAMOTSAEOLI",
    "SWIMKNOTTUCKGRAPEGENIEPITGOLDHIPELKTRTAAIIE",
  ]
}

fn fingerprint(texts: [Text]) -> Text { codec.hex(sha256.sha256(texts.join(" "))[..8]) }

// If this or the next test fails, players would lose their pipes. Undo the change, and don't just
// write in the new fingerprint. A new word belongs in further.txt.
test "so do 200 more heaps of every tune, from all over the range" {
  numbers = List.filled_by(100, i => 1 + i) + List.filled_by(100, i => 101 + i * 10_007)
  heaps = Tune.all.flat_map(tune => numbers.map(number => Puzzle(tune, number).heap))
  expect fingerprint(heaps) == "78fe5acdee7ae7fb"
}

fn words_dealt_for(notes: [Note]) -> (Size, Text) {
  dealt = words.everyday.filter(word => {
    word.size <= longest_answer and notes.any(note => note.length == word_length(word))
  })

  (dealt.size, fingerprint(dealt))
}

// Sample heaps could miss a word that was changed, and this can't.
test "the words that heaps are dealt from haven't changed, and nor has their order" {
  expect words_dealt_for(Tune.all.flat_map(tune => tune.notes())) == (509, "fd29af765d1c6362")
  expect words_dealt_for(Note.all) == (742, "7fc8a3584c5883d8")
}
