// The notes, and the tunes that the truck can be built to play.
import ./pitch { Tolerance }

// The notes from low to high, each with the whole number of centimeters that's nearest its pitch.
pub table Note | label: Str | length: Size {
  d3           | "D3"       | 120
  e3           | "E3"       | 107
  g3           | "G3"       | 90
  a3           | "A3"       | 80
  b_flat3      | "B♭3"      | 76
  b3           | "B3"       | 71
  c4           | "C4"       | 67
  d4           | "D4"       | 60
  e_flat4      | "E♭4"      | 57
  e4           | "E4"       | 54
  f4           | "F4"       | 51
  g4           | "G4"       | 45
  a4           | "A4"       | 40
}

// In a melody, each word lasts one step. A dash holds the note before it, and a dot is a rest.
const hot_cross_buns =
  "B3 - A3 - G3 - . . B3 - A3 - G3 - . . G3 G3 G3 G3 A3 A3 A3 A3 B3 - A3 - G3 - - -"

const little_lamb = """
  B3 A3 G3 A3 B3 B3 B3 - A3 A3 A3 - B3 D4 D4 -
  B3 A3 G3 A3 B3 B3 B3 B3 A3 A3 B3 A3 G3 - - -
  """

const beethoven_fifth = """
  . D4 D4 D4 B♭3 - - - - - - - . C4 C4 C4 A3 - - - - - - - - - - -
  . D4 D4 D4 B♭3 - - - . C4 C4 C4 A3 - - - . D4 C4 B♭3 G3 - - - - - - -
  """

const ode_to_joy = """
  B3 - B3 - C4 - D4 - D4 - C4 - B3 - A3 - G3 - G3 - A3 - B3 - B3 - - A3 A3 - - -
  B3 - B3 - C4 - D4 - D4 - C4 - B3 - A3 - G3 - G3 - A3 - B3 - A3 - - G3 G3 - - -
  """

const twinkle = """
  G3 G3 D4 D4 E4 E4 D4 - C4 C4 B3 B3 A3 A3 G3 -
  D4 D4 C4 C4 B3 B3 A3 - D4 D4 C4 C4 B3 B3 A3 -
  G3 G3 D4 D4 E4 E4 D4 - C4 C4 B3 B3 A3 A3 G3 -
  """

const amazing_grace = """
  D3 - G3 - - - B3 G3 B3 - - - A3 - G3 - - - E3 - D3 - - -
  D3 - G3 - - - B3 G3 B3 - - - A3 - D4 - - - - - - -
  """

const frere_jacques = """
  G3 - A3 - B3 - G3 - G3 - A3 - B3 - G3 - B3 - C4 - D4 - - - B3 - C4 - D4 - - -
  D4 E4 D4 C4 B3 - G3 - D4 E4 D4 C4 B3 - G3 - G3 - D3 - G3 - - - G3 - D3 - G3 - - -
  """

const happy_birthday = """
  G3 G3 A3 - G3 - C4 - B3 - - - G3 G3 A3 - G3 - D4 - C4 - - -
  G3 G3 G4 - E4 - C4 - B3 - A3 - F4 F4 E4 - C4 - D4 - C4 - - -
  """

const mountain_king = """
  A3 B3 C4 D4 E4 C4 E4 - E♭4 B3 E♭4 - D4 B♭3 D4 -
  A3 B3 C4 D4 E4 C4 E4 A4 G4 E4 C4 E4 G4 - - -
  """

// The tunes, from the easiest to the hardest.
pub table Tune | title: Str                         | tolerance: Tolerance | step_ms: Size | melody: Str {
  buns         | "Hot Cross Buns"                   | 3                    | 240           | hot_cross_buns
  lamb         | "Mary Had a Little Lamb"           | 3                    | 330           | little_lamb
  joy          | "Ode to Joy"                       | 2                    | 200           | ode_to_joy
  fifth        | "Beethoven's Fifth"                | 2                    | 170           | beethoven_fifth
  star         | "Twinkle, Twinkle, Little Star"    | 2                    | 300           | twinkle
  grace        | "Amazing Grace"                    | 2                    | 290           | amazing_grace
  jacques      | "Frère Jacques"                    | 2                    | 200           | frere_jacques
  birthday     | "Happy Birthday"                   | 2                    | 260           | happy_birthday
  king         | "In the Hall of the Mountain King" | 2                    | 250           | mountain_king
}

// The allowed error is 3% in the first two tunes, and 2% after that.
claim every tune: Tune {
  tune.tolerance == if Int(tune) < 2 { 3 } else { 2 }
}

// One sounding of a note, which begins at a step and lasts for some steps.
pub data Beat { note: Note, start: Int, steps: Int }

pub fn Tune.beats(self) -> List<Beat> {
  claim never panics
  claim @is_played_by(result)

  sheet_music.by_tune[Int(self)]
}

// Whether the beats are just the melody's notes, in order, and each is held for all of its dashes.
fn Tune.is_played_by(self, beats: [Beat]) -> Bool {
  written = @melody.words().list()
  beats.size == written.count(word => word != "-" and word != ".")
    and (beats.all(beat => is_written_in(beat, written) and @notes().has(beat.note)))
    and every i in 1..beats.size { beats[i - 1].start + beats[i - 1].steps <= beats[i].start }
}

fn is_written_in(beat: Beat, written: [Str]) -> Bool {
  if not (0 <= beat.start and 1 <= beat.steps <= written.size - beat.start) { return false }
  end = beat.start + beat.steps
  written[beat.start] == beat.note.label
    and written[beat.start + 1..end].all(word => word == "-")
    and written.get(end) != "-"
}

type SheetMusic { by_tune: List<List<Beat>> }
  claim @by_tune.size == Tune.all.size
  claim every i, beats in @by_tune { Tune.all[i].is_played_by(beats) }

// The build reads the melodies and checks each reading, so a bad one never reaches a player.
const sheet_music: SheetMusic = read_melodies()

fn read_melodies() -> SheetMusic {
  by_tune = Tune.all.map(tune => {
    beats = tune.read_melody()
    if not tune.is_played_by(beats) { panic("a melody was misread") }
    beats
  })

  SheetMusic { by_tune }
}

fn Tune.read_melody(self) -> List<Beat> {
  var beats = List<Beat>()
  for step, word in @melody.words().list() {
    match word {
      "." => {}
      "-" => beats[beats.size - 1].steps += 1
      else => beats.push(Beat { note: note_named(word), start: step, steps: 1 })
    }
  }

  beats
}

fn note_named(label: Str) -> Note {
  Note.all.first_where(note => note.label == label) else panic("a melody has an unknown note")
}

pub fn Tune.step_count(self) -> Int { @melody.words().list().size }

// The different notes in the tune, from low to high. Each of them needs a pipe.
pub fn Tune.notes(self) -> List<Note> { Note.all.filter(note => @melody.contains(note.label)) }

pub fn Tune.next(self) -> Tune? { Tune.all.get(Int(self) + 1) }
