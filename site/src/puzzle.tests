import codec
import sha256
import ./classics { Classic }
import ./composition
import ./support/samples { haircut, nine, own_tune }
import ./support/sketches { Sketch }

// This is a plain model of the heap, which takes the pieces out one at a time.
fn left_after(heap: Str, pipes: [Text]) -> List<u8>? {
  var left = heap.bytes.map(letter => letter)
  for word in pipes {
    for letter in word.bytes { _ = left.remove(try left.find(letter)) }
  }

  left
}

test "a heap holds a word for every note, and eight pieces more" (
  classic: Classic,
  sketch: Sketch,
  number: HeapNumber,
) {
  tune = each<Tune>(:classic(classic), sketch.tune())
  puzzle = Puzzle(tune, number)
  expect puzzle.answer.map(word => word_length(word)) == tune.notes().map(note => Int(note.length))
  expect puzzle.answer.all(word => words.everyday.has(word))
  expect left_after(puzzle.heap, puzzle.answer)?.size == 8
}

test "every note has several everyday words to choose from" {
  note = each(Note.all)
  var rng = random.new(1)
  expect Set.of(List.filled_by(30, _ => choose_word(note, edit rng))).size >= 5
}

// Saved games and shared links name a heap by its number, so they rely on this.
test "a heap's number always gives the same pieces" {
  expect Puzzle(:classic(:buns), 1).heap == "OCTAVETWICEMIDDLENUOSSUOA"
  expect Puzzle(:classic(:buns), 2).heap == "SPURFLUNGMOVETEEAOSAR"
}

test "the last heap of every tune has the pieces that it has always had" {
  expect nine.map(tune => Puzzle(tune, 999_999).heap) == [
    "SPURDRAWNSHEAROUINAIDU",
    "RURALBOOTHNUDGEFOLKNENDERSO",
    "SKETCHOFTENMIDDLESCARFBROADSUIDLNEE",
    "NOTICEREDUCEVILLARIGIDSITSUIEDTEE",
    "SQUIDPAINTLEGENDBECOMEOATHBOILESIIAEEA",
    "STUMBLECOWBOYRUBBERTRAYTHICKTUGEEISAEDN",
    "SPRINTYEASTOFTENSKIPLENTSITFIREAAOATTET",
    "RURALATTACKSONGYANKSITKINDFOAMCLAMOTSAEOLI",
    "SWIMKNOTTUCKGRAPEGENIEPITGOLDHIPELKTRTAAIIE",
  ]
}

fn fingerprint(texts: [Text]) -> Text { codec.hex(sha256.sha256(texts.join(" "))[..8]) }

// If this or the next test fails, players would lose their pipes. Undo the change, and don't just
// write in the new fingerprint. A new word belongs in further.txt.
test "200 heaps of every tune, from all over the range, have the pieces that they've always had" {
  numbers = List.filled_by(100, i => 1 + i) + List.filled_by(100, i => 101 + i * 10_007)
  heaps = nine.flat_map(tune => numbers.map(number => Puzzle(tune, number).heap))
  expect fingerprint(heaps) == "78fe5acdee7ae7fb"
}

test "the heaps of a player's own tunes have the pieces that they've always had" {
  tunes = [
    own_tune(haircut),
    own_tune("D3 Eb3 E3 F3 F#3 G3 Ab3 A3 Bb3"),
    own_tune("A4 G#4 G4 F#4 F4 E4 D#4 D4 Db4"),
    own_tune("B3 C4 A4"),
  ]
  heaps = tunes.flat_map(tune => List.filled_by(50, i => Puzzle(tune, 1 + i * i * 400).heap))
  expect heaps[0] == "TURTLEUPWARDEVERYPOUNDALUEEEIT" and fingerprint(heaps) == "0562de4c720009ee"
}

test "an own tune's heap doesn't depend on its title, speed or rhythm" (number: HeapNumber) {
  two_bits = Tune.own(composition.from_typing("Two Bits", :fast, "G3 F#3 E3 D3"))
  expect Puzzle(two_bits, number).heap == Puzzle(own_tune(haircut), number).heap
}

fn words_dealt_for(notes: [Note]) -> (Size, Text) {
  dealt = words.everyday.filter(word => {
    word.size <= longest_answer and notes.any(note => note.length == word_length(word))
  })

  (dealt.size, fingerprint(dealt))
}

// Sample heaps could miss a word that was changed, and this can't.
test "the words that heaps are dealt from haven't changed, and nor has their order" {
  expect words_dealt_for(nine.flat_map(tune => tune.notes())) == (509, "fd29af765d1c6362")
  expect words_dealt_for(Note.all) == (742, "7fc8a3584c5883d8")
}
