import ./pitch

test "Hot Cross Buns begins with three long notes and a rest" {
  beats = Tune.buns.beats()
  expect beats[..4].map(beat => (beat.note, beat.start, beat.steps))
    == [(:b3, 0, 2), (:a3, 2, 2), (:g3, 4, 2), (:b3, 8, 2)]
  expect Tune.buns.notes() == [:g3, :a3, :b3]
  expect Tune.buns.step_count() == 32
}

test "the tunes never get easier" {
  expect Tune.all.map(tune => tune.notes().size) == [3, 4, 5, 5, 6, 6, 7, 8, 9]
  expect Tune.buns.next() == :lamb and Tune.king.next() is none
}

test "each note's length is the nearest to its pitch on a piano" {
  semitones_above_g3 = [-5, -3, 0, 2, 3, 4, 5, 7, 8, 9, 10, 12, 14]
  for i, note in Note.all {
    ideal = 90.0 / 2.0.pow(F64(semitones_above_g3[i]) / 12.0)
    expect (F64(note.length) - ideal).abs() <= 0.5
  }
}

test "no pipe is in tune for two notes of a tune" {
  tune = each(Tune.all)
  for length in 1..200 {
    expect tune.notes().count(note => pitch.tuning(length, note.length, tune.tolerance).is_in_tune)
      <= 1
  }
}

test "a tune's notes are just those that it plays" {
  tune = each(Tune.all)
  expect tune.notes() == Note.all.filter(note => tune.beats().any(beat => beat.note == note))
}
