// Own tunes that are drawn at random.
import ../composition { Composition, Speed }
import ../melody { Note, Step }
import ../tunes { Tune }
import ./samples { composed }

// Random values, from which comes a tune that can be saved. Few random melodies could be.
pub data Sketch { title: Text, speed: Speed, notes: [Note; 9], steps: List<Step> }

pub fn Sketch.composition(self) -> Composition {
  var notes = List<Note>(), steps = List<Step>()
  for note in @notes.map(note => note) + Note.all {
    if not notes.has(note) and notes.size < 3 + @steps.size % 7 { notes.push(note) }
  }

  for step in @steps[..min(@steps.size, 64 - notes.size)] {
    steps.push(match step {
      :note(note) => :note(notes[Int(note) % notes.size])
      :hold if (steps.last() else :rest) == :rest => :rest
      else => step
    })
  }

  for note in notes { steps.push(:note(note)) }
  typed = steps.map(step => step.label()).join(" ")
  composed(typed, title: "<{@title.first_bytes(28)}>", speed: @speed)
}

pub fn Sketch.tune(self) -> Tune { :own(@composition()) }
