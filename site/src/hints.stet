// The mechanic's hints. Each is a word from a plan for the whole organ, so that following it never
// uses up a piece that the plan needs for another note.
import ./organ { Organ }
import ./pitch
import ./puzzle { pieces_in, pieces_in_all }
import ./search
import ./words

// `shown` is how many letters of the word have been given away. `doomed` has the good pipes that
// the plan couldn't keep.
pub data Hint { stand: Size, word: Text, shown: Size = 1, doomed: List<Text> }

// A stand that's in tune already gets a word that's dead on.
pub fn for_stand(organ: Organ, stand: Size) -> Hint {
  claim result.stand == stand
  claim words.is_listed(result.word) and organ.tuning_of(result.word, stand).is_in_tune

  // A hint never asks for a piece that the heap doesn't have.
  claim every letter: u8 {
    pieces_in(result.word, letter) <= pieces_in(organ.puzzle.heap, letter)
  }

  is_exact = organ.is_in_tune(stand)
  good = organ.stands()
    .filter(other => if is_exact {
      organ.tuning(other) == :dead_on
    } else {
      organ.is_in_tune(other)
    })
    .sorted_by(other => organ.tuning(other) != :dead_on)
  pipes = plan(organ, good, is_exact)
  doomed = good.filter(other => organ.pipes[other] != pipes[other]).map(other => organ.pipes[other])
  Hint { stand, word: pipes[stand], doomed }
}

// The search only proposes. Its words are welded on a spare organ, and if that isn't in tune, the
// plan is the heap's own answer.
fn plan(organ: Organ, good: [Size], is_exact: Bool) -> List<Text> {
  spec puzzle = organ.puzzle
  claim result.size == puzzle.notes.size
  claim every i, word in result {
    target = puzzle.notes[i].length
    words.is_listed(word)
      and (pitch.word_length(word) - target).abs() * 100 <= target * puzzle.tune.tolerance()
  }

  claim every letter: u8 {
    pieces_in_all(result, letter) <= pieces_in(puzzle.heap, letter)
  }

  trial = Organ.rebuilt(organ.puzzle, keep_most(organ, good, is_exact))
  if trial.stars() >= 2 { trial.pipes } else { organ.puzzle.answer }
}

// Keeps all of the good pipes if it can, and otherwise takes them on one by one.
fn keep_most(organ: Organ, good: [Size], is_exact: Bool) -> List<Text> {
  if keep(organ, good, is_exact) is some(pipes) { return pipes }
  var kept = List<Size>(), best = organ.puzzle.answer
  for stand in good {
    best = keep(organ, copy kept + [stand], is_exact) else continue
    kept.push(stand)
  }

  best
}

fn keep(organ: Organ, kept: [Size], is_exact: Bool) -> List<Text>? {
  if kept.all(stand => organ.pipes[stand] == organ.puzzle.answer[stand]) {
    return organ.puzzle.answer
  }

  start = Organ.rebuilt(organ.puzzle, organ.stands()
    .map(stand => if kept.has(stand) { organ.pipes[stand] } else { "" }))
  if search.finish(start, true) is some(pipes) { return pipes }
  if is_exact { none } else { search.finish(start, false) }
}

// The next pipe to cut up, because it's doomed or it has a piece that the hint's word needs.
pub fn Hint.obstacle(self, organ: Organ) -> Text? {
  if organ.pipes.first_where(word => @doomed.has(word)) is some(word) { return word }
  missing = try @word.bytes.first_where(letter => {
    pieces_in(@word, letter) > pieces_in(organ.loose, letter) + pieces_in(organ.bench, letter)
  })

  stand = try organ.stands()
    .filter(stand => organ.pipes[stand].bytes.has(missing))
    .min_by(stand => (stand != @stand, organ.is_in_tune(stand), organ.tuning(stand) == :dead_on))
  organ.pipes[stand]
}

pub fn Hint.is_spelled_out(self) -> Bool { @shown >= @word.size }

// The word with blanks for the letters that haven't been given away, as in "TW___".
pub fn Hint.clue(self) -> Text { @word.first_bytes(@shown).pad_end(@word.size, '_') }
