import ./support/listening { piano_key }

test "each note's length is the nearest to its pitch on a piano" {
  expect Note.all.size == 20
  for i, note in Note.all {
    ideal = 90.0 / 2.0.pow(F64(i - 5) / 12.0)  // G3 is five semitones above the lowest note.
    expect (F64(note.length) - ideal).abs() <= 0.5
  }
}

const flat_names: List<Text> = ["C", "D♭", "D", "E♭", "E", "F", "G♭", "G", "A♭", "A", "B♭", "B"]
const sharp_names: List<Text> = ["C", "C♯", "D", "D♯", "E", "F", "F♯", "G", "G♯", "A", "A♯", "B"]

test "each note is labeled with the pitch that it sounds" {
  names = ["C", "C♯", "D", "E♭", "E", "F", "F♯", "G", "A♭", "A", "B♭", "B"]
  for note in Note.all {
    expect note.label == "{names[piano_key(note) % 12]}{piano_key(note) / 12 - 1}"
  }
}

test "a note is read by either name, with either sign, in either case" {
  for note in Note.all {
    for names in [flat_names, sharp_names] {
      name = "{names[piano_key(note) % 12]}{piano_key(note) / 12 - 1}"
      for word in [name, name.replace("♯", "#").replace("♭", "b")] {
        expect step_named(word) == :note(note)
        expect step_named(word.lower_ascii()) == :note(note)
        expect step_named(word.upper_ascii()) == :note(note)
      }
    }
  }
}

test "a word that's near to a note, a dash or a dot isn't a step" {
  word =
    each("H3", "C5", "Db3", "C#3", "A#4", "Cb4", "E#3", "♭3", "♭♭3", "G", "G33", "G3-", "--", "")
  expect step_named(word) is none
}

test "a note lasts for its dashes, and a dash that follows no note is silent" {
  steps: List<Step> = [:hold, :note(:a3), :hold, :hold, :rest, :hold, :note(:g3), :note(:g3), :hold]
  expect beats_in(steps).map(beat => (beat.note, beat.start, beat.steps))
    == [(:a3, 1, 3), (:g3, 6, 1), (:g3, 7, 2)]
  expect notes_in(steps) == [:g3, :a3]
}
