// What the truck plays: the tune's rhythm, on whatever pipes have been welded.
import ./composition { Composition }
import ./melody { Beat, Note, Step }
import ./organ { Organ }
import ./pitch { word_length }

// The engine turns over for this long before the first note.
const lead_in_ms = 700
const lead_out_ms = 500

// One note of a performance. `length` is that of the pipe, or none if its stand is empty.
pub data Toot { stand: Size, length: Int?, start_ms: Int, duration_ms: Int }

pub data Score { toots: List<Toot>, step_ms: Int, duration_ms: Int }

pub fn of(organ: Organ) -> Score {
  spec beats = organ.puzzle.tune.beats()
  spec step_ms = organ.puzzle.tune.step_ms()
  claim never panics

  // Each note of the tune is played on its own stand, at the length of the pipe that's there.
  claim result.toots.size == beats.size
  claim every i, toot in result.toots { organ.puzzle.notes.get(toot.stand) == beats[i].note }
  claim every toot in result.toots {
    word = organ.pipes[toot.stand]
    if word == "" { toot.length is none } else { toot.length == word_length(word) }
  }

  // It starts on its step of the melody, and lasts for as many steps as it's held.
  claim result.step_ms == step_ms
  claim every i, toot in result.toots {
    toot.start_ms == lead_in_ms + beats[i].start * step_ms
      and toot.duration_ms == beats[i].steps * step_ms
  }

  claim result.duration_ms == lead_in_ms + organ.puzzle.tune.step_count() * step_ms + lead_out_ms

  // No note is too short to hear, is cut off by either end, or runs into the next.
  claim every toot in result.toots {
    toot.duration_ms >= 150 and 0 < toot.start_ms < result.duration_ms - toot.duration_ms
  }

  claim every i in 1..result.toots.size {
    result.toots[i - 1].start_ms + result.toots[i - 1].duration_ms <= result.toots[i].start_ms
  }

  tune = organ.puzzle.tune
  arrange(tune.steps(), tune.step_ms(), organ.puzzle.notes, stand => pipe_length(organ, stand))
}

fn pipe_length(organ: Organ, stand: Size) -> Int? {
  word = organ.pipes[stand]
  if word == "" { none } else { word_length(word) }
}

// The truck plays just the melody that was written, at its speed, on the pipes that were built.
pub proof fn an_own_tune_is_played_as_written(organ: Organ, written: Composition) {
  require organ.puzzle.tune == :own(written)

  spec played = of(organ)
  claim played.step_ms == match written.speed {
    :slow => 400
    :medium => 300
    :fast => 200
  }

  claim played.toots.size == written.steps.count(step => step is :note(_))
  claim every toot in played.toots {
    melody.is_written_in(
      Beat {
        note: organ.puzzle.notes[toot.stand],
        start: (toot.start_ms - lead_in_ms) / played.step_ms,
        steps: toot.duration_ms / played.step_ms,
      },
      written.steps,
    )
  }
}

// The tune as it ought to sound.
pub fn ideal(organ: Organ) -> Score {
  spec played = of(organ)
  claim result.step_ms == played.step_ms and result.duration_ms == played.duration_ms
  claim result.toots.size == played.toots.size
  claim every i, toot in played.toots {
    result.toots[i] == Toot { ..toot, length: organ.puzzle.tune.beats()[i].note.length }
  }

  var score = of(organ)
  for edit toot in score.toots { toot.length = organ.note(toot.stand).length }
  score
}

// How some steps ought to sound, though they may not make a tune yet.
pub fn of_steps(steps: [Step], step_ms: Size) -> Score {
  notes = melody.notes_in(steps)
  arrange(steps, step_ms, notes, stand => notes[stand].length)
}

// Sets a melody out in time. There's a stand for each of its `notes`.
fn arrange(steps: [Step], step_ms: Size, notes: [Note], length_on: fn(Size) -> Int?) -> Score {
  toots = melody.beats_in(steps).map(beat => {
    stand = notes.find(beat.note) else panic("every note of a melody has a stand")
    Toot {
      stand,
      length: length_on(stand),
      start_ms: lead_in_ms + beat.start * step_ms,
      duration_ms: beat.steps * step_ms,
    }
  })

  Score { toots, step_ms, duration_ms: lead_in_ms + steps.size * step_ms + lead_out_ms }
}
