// A tune that the truck can be built to play.
import ./classics { Classic }
import ./composition { Composition }
import ./melody { Beat, Note, Step }
import ./pitch { Tolerance }

// It's one of the nine, or one that a player wrote.
pub type Tune = classic(Classic) | own(Composition)

pub fn Tune.title(self) -> Text {
  match self {
    :classic(classic) => classic.title
    :own(written) => written.title
  }
}

pub fn Tune.tolerance(self) -> Tolerance {
  // The allowed error is 3% in the first two tunes, and 2% in every other.
  claim result == if self is :classic(:buns | :lamb) { 3 } else { 2 }

  match self {
    :classic(classic) => classic.tolerance
    :own(_) => 2
  }
}

pub fn Tune.step_ms(self) -> Size {
  match self {
    :classic(classic) => classic.step_ms
    :own(written) => written.speed.step_ms
  }
}

pub fn Tune.steps(self) -> List<Step> {
  match self {
    :classic(classic) => classic.steps()
    :own(written) => written.steps
  }
}

// These two serve only the claims and tests of a score.
pub fn Tune.beats(self) -> List<Beat> { melody.beats_in(@steps()) }
pub fn Tune.step_count(self) -> Int { @steps().size }

// The different notes in the tune, from low to high. Each of them needs a pipe.
pub fn Tune.notes(self) -> List<Note> { melody.notes_in(@steps()) }

// The tune that a verdict leads on to. A player's own neither has one nor is one.
pub fn Tune.next(self) -> Classic? {
  :classic(classic) = self else return none
  Classic.all.get(Int(classic) + 1)
}
