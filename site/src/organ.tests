import ./classics { Classic }
import ./support/samples { buns }
import ./support/sketches { Sketch }

test "a piece can't be picked up once it's in a pipe, until that's cut up" {
  var organ = buns(["", "TWICE"])
  expect not organ.pick_up('W')
  organ.cut_up(1)
  expect organ.pick_up('W') and not organ.pick_up('W')
  expect organ.bench == "W" and organ.pipes == ["", "", ""]
}

test "only a listed word can be welded" {
  var organ = buns([])
  expect not organ.weld(0)
  expect organ.lay_out("CWAT") and not organ.weld(0)
  organ.put_back(1)
  expect organ.weld(0)
  expect organ.pipes == ["CAT", "", ""] and organ.bench == ""
}

test "welding onto a stand that's taken returns the old pipe to the heap" {
  var organ = buns(["VOW"])
  expect organ.lay_out("CAT") and organ.weld(0)
  expect organ.pick_up('V') and organ.pick_up('W')
}

test "the bench has room for the longest word and no more" {
  var organ = buns([])
  expect organ.lay_out("OCTAVETWI") and not organ.pick_up('C')
}

test "stars are for a whole organ, one that's in tune, and one that's dead on" {
  expect buns(["OCTAVE", "", "MIDDLE"]).stars() == 0
  expect buns(["OCTAVE", "SO", "MIDDLE"]).stars() == 1
  expect buns(["OCTAVE", "TWICE", "MOSAIC"]).stars() == 0  // There's no third C.
  expect buns(["SOUND", "TWICE", "MIDDLE"]).stars() == 0   // Nor a third D.
  expect buns(["OCTAVE", "TWICE", "SOUL"]).tuning(2) == :flat
  expect buns(["OCTAVE", "TWICE", "MODEL"]).stars() == 2
  expect buns(["OCTAVE", "TWICE", "MIDDLE"]).stars() == 3
}

test "a rebuilt organ leaves out words that a player couldn't have welded" {
  expect buns(["TWICE", "VOW", "TACO", "SO"]).pipes == ["TWICE", "", "TACO"]
  expect buns(["octave", "TWIC", "É"]).pipes == ["", "", ""]
}

test "any heap's answer can be welded, and earns three stars" (
  tune: Classic,
  sketch: Sketch,
  number: HeapNumber,
) {
  puzzle = Puzzle(each<Tune>(:classic(tune), sketch.tune()), number)
  organ = Organ.rebuilt(puzzle, puzzle.answer)
  expect organ.pipes == puzzle.answer and organ.stars() == 3
}

test "a word is steered to another stand only if it would improve on the pipe there" {
  var organ = buns(["", "", "MODEL"])
  expect organ.lay_out("TWICE") and organ.best_stand(0) == 1
  organ.clear_bench()
  expect organ.lay_out("TWIEC") and organ.best_stand(0) == 0
  organ.clear_bench()
  expect organ.lay_out("SUIT") and organ.best_stand(0) == 0  // It's 85 cm, between two notes.
  organ.clear_bench()
  expect organ.lay_out("VOTE") and organ.best_stand(0) == 1  // It's 78 cm.

  organ = buns(["", "TWICE"])
  expect organ.lay_out("VOTE") and organ.best_stand(0) == 0
}

test "work goes on at the next empty stand, then at a sour one, and then at one that is only close" {
  expect buns(["", "TWICE", ""]).next_to_work_on(1) == 2
  expect buns(["", "SO", "MIDDLE"]).next_to_work_on(1) == 0
  expect buns(["OCTAVE", "SO", "MIDDLE"]).next_to_work_on(2) == 1
  expect buns(["OCTAVE", "TWICE", "MODEL"]).next_to_work_on(1) == 2
  expect buns(["OCTAVE", "TWICE", "MIDDLE"]).next_to_work_on(1) == 1
}
