import ./support/samples { answer_without, composed, haircut, odd_title }
import ./support/sketches { Sketch }

test "an organ reads back from its link" (
  tune: Classic,
  sketch: Sketch,
  number: HeapNumber,
  is_left_out: [Bool; 9],
) {
  puzzle = Puzzle(each<Tune>(:classic(tune), sketch.tune()), number)
  organ = Organ.rebuilt(puzzle, answer_without(puzzle, is_left_out))
  expect read(write(organ)) == organ and not is_damaged(write(organ))
}

// Links that have been sent rely on this.
test "a note with no pipe is marked as bare, in its own place" {
  (pipes, link) = each<(List<Text>, Text)>(
    (["OCTAVE", "TWICE", "MIDDLE"], "buns.1.OCTAVE.TWICE.MIDDLE"),
    (["COW", "", "MIDDLE"], "buns.1.COW.bare.MIDDLE"),
    (["", "", "OCTAVE"], "buns.1.bare.bare.OCTAVE"),
    (["", "", ""], "buns.1.bare.bare.bare"),
  )
  expect write(Organ.rebuilt(Puzzle(:classic(:buns), 1), pipes)) == link
  expect read(link)?.pipes == pipes and not is_damaged(link)
}

test "a note with no pipe and no mark is damage" {
  fields = each("OCTAVE..", "OCTAVE..MIDDLE", "OCTAVE.bare", "OCTAVE.bare.bar", "OCTAV.bare.bare")
  expect is_damaged("buns.1.{fields}")
}

test "a link with no such tune or heap is refused" {
  expect read(each("", "buns", "polka.1", "buns.0", "buns.x", "buns.1000000")) is none
}

expect read("buns.1.COW.TWICE.XYZZY")?.pipes == ["COW", "", ""]

// Links that have been sent rely on this.
test "an own tune is written as its speed, its steps and its title" {
  tune = Tune.own(composed("D3 - G3 . A4", title: "Hi 🎺", speed: :fast))
  expect write(Organ(Puzzle(tune, 7))) == "own-fast-0014051513-486920f09f8eba.7.bare.bare.bare"
}

test "a link whose tune couldn't be saved is refused" {
  expect read("own-fast-050709{"14".repeat(61)}-{"48".repeat(30)}.1") is not none
  name = each<Text>(
    "own-brisk-050709-48",
    "own-fast-050709",
    "own-fast-050709-48-48",
    "own-fast-050709-",
    "own-fast-050709-20",
    "own-fast-050709-ff",
    "own-fast-050709-{"48".repeat(31)}",
    "own-fast-05070916-48",
    "own-fast-14050709-48",
    "own-fast-0515140709-48",
    "own-fast-050709{"14".repeat(62)}-48",
    "own-fast-050705-48",
    "own-fast-00010203040506070809-48",
  )
  expect read("{name}.1") is none
}

fn cut_at_every_place(puzzle: Puzzle, pipes: [Text]) {
  link = write(Organ.rebuilt(puzzle, pipes))
  last_word_at = (link.bytes.find_last('.') else 0) + 1
  for size in 0..link.size {
    is_still_whole = size > last_word_at and words.is_listed(link[last_word_at..size])
    expect is_still_whole == not is_damaged(link[..size])
    if read(link[..size]) is some(organ) { expect organ.puzzle.tune == puzzle.tune }
  }
}

test "a link that's cut short is damaged, unless its last pipe is still a word" {
  puzzle = Puzzle(:own(composed(haircut, title: odd_title)), each(1, 2, 12))
  cut_at_every_place(puzzle, puzzle.answer)
}

test "any own tune's link that's cut short is damaged, unless its last pipe is still a word" (
  sketch: Sketch,
  number: HeapNumber,
) {
  puzzle = Puzzle(sketch.tune(), number)
  cut_at_every_place(puzzle, puzzle.answer)
}

test "an unfinished truck's link that's cut short is damaged, unless its last pipe is still a word" (
  tune: Classic,
  number: HeapNumber,
  is_left_out: [Bool; 9],
) {
  puzzle = Puzzle(:classic(tune), number)
  cut_at_every_place(puzzle, answer_without(puzzle, is_left_out))
}
