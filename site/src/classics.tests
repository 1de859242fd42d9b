import ./melody { Note }
import ./support/listening { piano_key }
import ./support/samples { nine }
import ./tunes { Tune }

test "Hot Cross Buns begins with three long notes and a rest" {
  beats = Tune.classic(:buns).beats()
  expect beats[..4].map(beat => (beat.note, beat.start, beat.steps))
    == [(:b3, 0, 2), (:a3, 2, 2), (:g3, 4, 2), (:b3, 8, 2)]
  expect Tune.classic(:buns).notes() == [:g3, :a3, :b3]
  expect Tune.classic(:buns).step_count() == 32
}

test "the tunes never get easier" {
  expect nine.map(tune => tune.notes().size) == [3, 4, 5, 5, 6, 6, 7, 8, 9]
  expect Tune.classic(:buns).next() == :lamb and Tune.classic(:king).next() is none
}

test "no pipe is in tune for two notes of a tune" {
  tune = each(nine)
  for length in 1..200 {
    expect tune.notes()
        .count(note => pitch.tuning(length, note.length, tune.tolerance()).is_in_tune)
      <= 1
  }
}

test "a tune's notes are just those that it plays" {
  tune = each(nine)
  expect tune.notes() == Note.all.filter(note => tune.beats().any(beat => beat.note == note))
}

// The tune in sol-fa, as a singer would learn it, so that a slip in a melody isn't easily made here
// too. A comma marks the octave below and an apostrophe the one above. A number is the steps that a
// note is held, and each _ is a step of silence.
fn sung(classic: Classic, keynote: Note) -> Text {
  tune = Tune.classic(classic)
  syllables = ["do", "ra", "re", "me", "mi", "fa", "fi", "so", "le", "la", "te", "ti"]
  var sounds = List<Text>(), step = 0
  for beat in tune.beats() {
    for _ in step..beat.start { sounds.push("_") }
    rise = piano_key(beat.note) - piano_key(keynote)
    octave = [",", "", "'"][rise.floor_div(12) + 1]
    held = if beat.steps == 1 { "" } else { "{beat.steps}" }
    sounds.push("{syllables[rise.floor_mod(12)]}{octave}{held}")
    step = beat.start + beat.steps
  }

  for _ in step..tune.step_count() { sounds.push("_") }
  sounds.join(" ")
}

test "Hot Cross Buns goes as it should" {
  call = "mi2 re2 do2 _ _"
  expect sung(:buns, :g3) == "{call} {call} do do do do re re re re mi2 re2 do4"
}

test "Mary Had a Little Lamb goes as it should" {
  expect sung(:lamb, :g3)
    == "mi re do re mi mi mi2 re re re2 mi so so2 mi re do re mi mi mi mi re re mi re do4"
}

test "Ode to Joy goes as it should" {
  theme = "mi2 mi2 fa2 so2 so2 fa2 mi2 re2 do2 do2 re2 mi2"
  expect sung(:joy, :g3) == "{theme} mi3 re re4 {theme} re3 do do4"
}

test "Beethoven's Fifth goes as it should" {
  expect sung(:fifth, :g3)
    == "_ so so so me8 _ fa fa fa re12 _ so so so me4 _ fa fa fa re4 _ so fa me do8"
}

test "Twinkle goes as it should" {
  twinkle_twinkle = "do do so so la la so2 fa fa mi mi re re do2"
  up_above = "so so fa fa mi mi re2"
  expect sung(:star, :g3) == "{twinkle_twinkle} {up_above} {up_above} {twinkle_twinkle}"
}

test "Amazing Grace goes as it should" {
  opening = "so,2 do4 mi do mi4 re2"
  expect sung(:grace, :g3) == "{opening} do4 la,2 so,4 {opening} so8"
}

test "Frère Jacques goes as it should" {
  lines = ["do2 re2 mi2 do2", "mi2 fa2 so4", "so la so fa mi2 do2", "do2 so,2 do4"]
  expect sung(:jacques, :g3) == lines.map(line => "{line} {line}").join(" ")
}

test "Happy Birthday goes as it should" {
  expect sung(:birthday, :c4)
    == [
      "so, so, la,2 so,2 do2 ti,4",
      "so, so, la,2 so,2 re2 do4",
      "so, so, so2 mi2 do2 ti,2 la,2",
      "fa fa mi2 do2 re2 do4",
    ].join(" ")
}

test "the Mountain King goes as it should" {
  climb = "do re me fa so me"
  expect sung(:king, :a3) == "{climb} so2 fi re fi2 fa ra fa2 {climb} so do' te so me so te4"
}

test "each tune keeps its tempo" {
  expect nine.map(tune => tune.step_count() * tune.step_ms())
    == [7680, 10_560, 12_800, 9520, 14_400, 13_340, 12_800, 12_480, 8000]
}
