import random
import ./classics { Classic }
import ./puzzle { HeapNumber, Puzzle }
import ./support/samples { buns, own_tune }
import ./support/sketches { Sketch }

test "a clue has blanks for the letters that are still secret" {
  hint = for_stand(buns([]), 1)
  expect hint.clue() == "T____" and not hint.is_spelled_out()
  expect Hint { ..hint, shown: 5 }.clue() == "TWICE"
}

test "a hint works around the player's own pipes where it can" {
  organ = buns(["", "VOTE"])
  hint = for_stand(organ, 0)
  expect hint.word != "OCTAVE" and hint.obstacle(organ) is none
}

test "a sour pipe is in the way only if it has a piece that's needed" {
  expect for_stand(buns(["COW"]), 1).obstacle(buns(["COW"])) == "COW"
  expect for_stand(buns(["SUN"]), 1).obstacle(buns(["SUN"])) is none
}

// Welds whatever comes to hand. That's in tune if it can be, but with no thought for the next note.
fn muddle_through(puzzle: Puzzle, seed: Int) -> Organ {
  var rng = random.new(seed), organ = Organ(puzzle)
  for stand in organ.stands() {
    usable = words.everyday.filter(
      word => word.bytes.all(letter => pieces_in(word, letter) <= pieces_in(organ.loose, letter))
    )
    in_tune = usable.filter(word => organ.tuning_of(word, stand).is_in_tune)
    word = rng.choice(
      if in_tune.is_empty() or seed % 3 == 0 and stand == 0 { usable } else { in_tune }
    ) else continue
    organ = with_pipe(organ, stand, word)
  }

  organ
}

fn with_pipe(organ: Organ, stand: Size, word: Str) -> Organ {
  var pipes = organ.pipes
  pipes[stand] = word
  Organ.rebuilt(organ.puzzle, pipes)
}

fn follow_hint(edit organ: Organ, stand: Size) {
  hint = for_stand(organ, stand)
  while hint.obstacle(organ) is some(word) {
    organ.cut_up(organ.pipes.find(word) else panic("it's on no stand"))
  }

  for letter in hint.word.bytes { expect organ.pick_up(letter) }
  expect organ.weld(stand) and organ.is_in_tune(stand)
}

fn follow_hints(take organ: Organ) -> Organ {
  for _ in organ.stands() {
    follow_hint(
      edit organ,
      organ.stands().first_where(stand => not organ.is_in_tune(stand)) else break,
    )
  }

  organ
}

test "following the hints tunes any organ of the nine, with at most one for each note" (
  tune: Classic,
  number: HeapNumber,
  seed: u16,
) {
  set_time_limit(120s)
  expect follow_hints(muddle_through(Puzzle(:classic(tune), number), seed)).stars() >= 2
}

test "following the hints tunes any own tune's organ, with at most one for each note" (
  sketch: Sketch,
  number: HeapNumber,
  seed: u16,
) {
  set_time_limit(120s)
  expect follow_hints(muddle_through(Puzzle(sketch.tune(), number), seed)).stars() >= 2
}

test "following the hints tunes the lowest nine notes and the highest, from the start or a muddle" {
  tune = own_tune(each("D3 Eb3 E3 F3 F#3 G3 Ab3 A3 Bb3", "A4 G#4 G4 F#4 F4 E4 D#4 D4 Db4"))
  puzzle = Puzzle(tune, each(1, 2, 3))
  expect follow_hints(Organ(puzzle)).stars() == 3
  expect follow_hints(muddle_through(puzzle, 1)).stars() >= 2
}

test "a pipe that's nearly right gets a hint that's dead on" {
  var organ = buns(["OCTAVE", "TWICE", "MODEL"])
  follow_hint(edit organ, 2)
  expect organ.stars() == 3
}

test "a pipe that's in tune has to go if the rest can't be finished around it" {
  organ = Organ.rebuilt(Puzzle(:classic(:lamb), 1), ["BRUSH", "TRIO", "SOAR", "CAT"])
  expect organ.is_in_tune(2) and for_stand(organ, 3).obstacle(organ) == "SOAR"
}

test "a hint settles for a word that's only in tune, if that saves the player's pipes" {
  organ = Organ.rebuilt(Puzzle(:classic(:lamb), 1), ["", "STICK", "SOAR", "HUT"])
  hint = for_stand(organ, 0)
  expect organ.tuning_of(hint.word, 0) == :close and hint.obstacle(organ) is none
}
