// The notes, and the steps that a melody is written in.

// The notes from low to high, each with the whole number of centimeters that's nearest its pitch. A
// black key has a second name, and a white one's is the same as its first.
pub table Note | label: Str | other_label: Str | length: Size {
  d3           | "D3"       | "D3"             | 120
  e_flat3      | "E♭3"      | "D♯3"            | 113
  e3           | "E3"       | "E3"             | 107
  f3           | "F3"       | "F3"             | 101
  f_sharp3     | "F♯3"      | "G♭3"            | 95
  g3           | "G3"       | "G3"             | 90
  a_flat3      | "A♭3"      | "G♯3"            | 85
  a3           | "A3"       | "A3"             | 80
  b_flat3      | "B♭3"      | "A♯3"            | 76
  b3           | "B3"       | "B3"             | 71
  c4           | "C4"       | "C4"             | 67
  c_sharp4     | "C♯4"      | "D♭4"            | 64
  d4           | "D4"       | "D4"             | 60
  e_flat4      | "E♭4"      | "D♯4"            | 57
  e4           | "E4"       | "E4"             | 54
  f4           | "F4"       | "F4"             | 51
  f_sharp4     | "F♯4"      | "G♭4"            | 48
  g4           | "G4"       | "G4"             | 45
  a_flat4      | "A♭4"      | "G♯4"            | 42
  a4           | "A4"       | "A4"             | 40
}

pub fn Note.is_black(self) -> Bool { @label != @other_label }

pub type Step = note(Note) | hold | rest

pub fn Step.label(self) -> Str {
  match self {
    :note(note) => note.label
    :hold => "-"
    :rest => "."
  }
}

// The step that a word stands for, in either case, and with # for ♯ or b for ♭.
pub fn step_named(word: Str) -> Step? {
  if word == "-" { return :hold }
  if word == "." { return :rest }
  :note(
    try Note.all.first_where(note => spells(word, note.label) or spells(word, note.other_label))
  )
}

fn spells(word: Str, label: Str) -> Bool {
  word.equals_no_case_ascii(label)
    or word.equals_no_case_ascii(label.replace("♯", "#").replace("♭", "b"))
}

// The different notes in a melody, from low to high.
pub fn notes_in(steps: [Step]) -> List<Note> {
  claim every note: Note { result.has(note) == steps.has(:note(note)) }
  claim every i in 1..result.size { result[i - 1].length > result[i].length }

  Note.all.filter(note => steps.has(:note(note)))
}

// One sounding of a note, which begins at a step and lasts for some steps.
pub data Beat { note: Note, start: Int, steps: Int }

pub fn beats_in(steps: [Step]) -> List<Beat> {
  claim never panics

  // The beats are just the melody's notes, in order, and each is held for all of its dashes.
  claim result.size == steps.count(step => step is :note(_))
  claim every beat in result { is_written_in(beat, steps) }
  claim every i in 1..result.size { result[i - 1].start + result[i - 1].steps <= result[i].start }

  var beats = List<Beat>()
  for start, step in steps {
    :note(note) = step else continue
    after = steps[start + 1..]
    holds = after.find_where(later => later != :hold) else after.size
    beats.push(Beat { note, start, steps: 1 + holds })
  }

  beats
}

pub spec fn is_written_in(beat: Beat, steps: [Step]) -> Bool {
  end = beat.start + beat.steps
  0 <= beat.start < end <= steps.size
    and steps[beat.start] == :note(beat.note)
    and (every i in beat.start + 1..end { steps[i] == :hold })
    and (end == steps.size or steps[end] != :hold)
}
