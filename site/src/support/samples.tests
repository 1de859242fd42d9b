// The tunes and organs that many tests use.
import ../classics { Classic }
import ../composition { Composition, Speed }
import ../organ { Organ }
import ../puzzle { Puzzle }
import ../tunes { Tune }

pub const nine: List<Tune> = Classic.all.map(classic => Tune.classic(classic))

// This heap has the pieces of OCTAVE, TWICE and MIDDLE, and A, N, O, O, S, S, U and U. Its notes
// are 90, 80 and 71 cm long.
pub fn buns(pipes: [Text]) -> Organ { Organ.rebuilt(Puzzle(:classic(:buns), 1), pipes) }

pub const haircut = "G3 - D3 D3 E3 - D3 - . . F#3 - G3 - - -"
pub const odd_title = "Mr. & Mrs. #1 <b>100%</b> 🎺"

// The answer to Haircut's first heap.
pub const haircut_pipes: List<Text> = ["TURTLE", "UPWARD", "EVERY", "POUND"]

pub fn composed(typed: Str, title: Str = "Haircut", speed: Speed = :medium) -> Composition {
  composition.from_typing(title, speed, typed) catch _ { panic("that tune can't be saved") }
}

pub fn own_tune(typed: Str) -> Tune { :own(composed(typed)) }

// The organ that has the heap's own answer for its pipes.
pub fn solved(puzzle: Puzzle) -> Organ { Organ.rebuilt(puzzle, puzzle.answer) }

// The pipes of an organ that may be unfinished.
pub fn answer_without(puzzle: Puzzle, is_left_out: [Bool]) -> List<Text> {
  List.filled_by(puzzle.answer.size, i => if is_left_out[i] { "" } else { puzzle.answer[i] })
}
