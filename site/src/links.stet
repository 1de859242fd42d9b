// An organ written into an address, so that it can be sent to a friend.
import ./organ { Organ }
import ./puzzle { HeapNumber, Puzzle }
import ./tunes { Tune }

// The value of the address's `truck` parameter, such as "buns.1.OCTAVE.TWICE.MODEL".
pub fn write(organ: Organ) -> Text {
  "{organ.puzzle.tune.name}.{organ.puzzle.number}.{organ.pipes.join(".")}"
}

pub fn read(text: Str) -> Organ? {
  parts = text.split('.').list()
  tune = try Tune.from_name(try parts.get(0))
  number = try HeapNumber.of(try (try parts.get(1)).to_int())
  Organ.rebuilt(Puzzle(tune, number), parts[2..].map(word => "{word}"))
}
