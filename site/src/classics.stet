// The nine tunes that the page comes with.
import ./melody { Step }
import ./pitch { Tolerance }

// In a melody, each word lasts one step. A dash holds the note before it, and a dot is a rest.
const hot_cross_buns =
  "B3 - A3 - G3 - . . B3 - A3 - G3 - . . G3 G3 G3 G3 A3 A3 A3 A3 B3 - A3 - G3 - - -"

const little_lamb = """
  B3 A3 G3 A3 B3 B3 B3 - A3 A3 A3 - B3 D4 D4 -
  B3 A3 G3 A3 B3 B3 B3 B3 A3 A3 B3 A3 G3 - - -
  """

const beethoven_fifth = """
  . D4 D4 D4 B♭3 - - - - - - - . C4 C4 C4 A3 - - - - - - - - - - -
  . D4 D4 D4 B♭3 - - - . C4 C4 C4 A3 - - - . D4 C4 B♭3 G3 - - - - - - -
  """

const ode_to_joy = """
  B3 - B3 - C4 - D4 - D4 - C4 - B3 - A3 - G3 - G3 - A3 - B3 - B3 - - A3 A3 - - -
  B3 - B3 - C4 - D4 - D4 - C4 - B3 - A3 - G3 - G3 - A3 - B3 - A3 - - G3 G3 - - -
  """

const twinkle = """
  G3 G3 D4 D4 E4 E4 D4 - C4 C4 B3 B3 A3 A3 G3 -
  D4 D4 C4 C4 B3 B3 A3 - D4 D4 C4 C4 B3 B3 A3 -
  G3 G3 D4 D4 E4 E4 D4 - C4 C4 B3 B3 A3 A3 G3 -
  """

const amazing_grace = """
  D3 - G3 - - - B3 G3 B3 - - - A3 - G3 - - - E3 - D3 - - -
  D3 - G3 - - - B3 G3 B3 - - - A3 - D4 - - - - - - -
  """

const frere_jacques = """
  G3 - A3 - B3 - G3 - G3 - A3 - B3 - G3 - B3 - C4 - D4 - - - B3 - C4 - D4 - - -
  D4 E4 D4 C4 B3 - G3 - D4 E4 D4 C4 B3 - G3 - G3 - D3 - G3 - - - G3 - D3 - G3 - - -
  """

const happy_birthday = """
  G3 G3 A3 - G3 - C4 - B3 - - - G3 G3 A3 - G3 - D4 - C4 - - -
  G3 G3 G4 - E4 - C4 - B3 - A3 - F4 F4 E4 - C4 - D4 - C4 - - -
  """

const mountain_king = """
  A3 B3 C4 D4 E4 C4 E4 - E♭4 B3 E♭4 - D4 B♭3 D4 -
  A3 B3 C4 D4 E4 C4 E4 A4 G4 E4 C4 E4 G4 - - -
  """

// The tunes, from the easiest to the hardest.
pub table Classic | title: Str                         | tolerance: Tolerance | step_ms: Size | melody: Str {
  buns            | "Hot Cross Buns"                   | 3                    | 240           | hot_cross_buns
  lamb            | "Mary Had a Little Lamb"           | 3                    | 330           | little_lamb
  joy             | "Ode to Joy"                       | 2                    | 200           | ode_to_joy
  fifth           | "Beethoven's Fifth"                | 2                    | 170           | beethoven_fifth
  star            | "Twinkle, Twinkle, Little Star"    | 2                    | 300           | twinkle
  grace           | "Amazing Grace"                    | 2                    | 290           | amazing_grace
  jacques         | "Frère Jacques"                    | 2                    | 200           | frere_jacques
  birthday        | "Happy Birthday"                   | 2                    | 260           | happy_birthday
  king            | "In the Hall of the Mountain King" | 2                    | 250           | mountain_king
}

// The claim of `Tune.tolerance` goes by these names for "the first two tunes".
claim Classic.all[..2] == [:buns, :lamb]

pub fn Classic.steps(self) -> List<Step> {
  claim never panics
  claim @is_written_as(result)

  sheet_music.by_tune[Int(self)]
}

// Whether the steps are just the melody's words, in order.
fn Classic.is_written_as(self, steps: [Step]) -> Bool {
  steps.map(step => step.label()) == @melody.words().list()
}

type SheetMusic { by_tune: List<List<Step>> }
  claim @by_tune.size == Classic.all.size
  claim every i, steps in @by_tune { Classic.all[i].is_written_as(steps) }

// The build reads the melodies and checks each reading, so a bad one never reaches a player.
const sheet_music: SheetMusic = read_melodies()

fn read_melodies() -> SheetMusic {
  by_tune = Classic.all.map(tune => {
    steps = tune.melody.words().list().filter_map(word => melody.step_named(word))
    if not tune.is_written_as(steps) { panic("a melody was misread") }
    steps
  })

  SheetMusic { by_tune }
}
