// The organ as it's being built. Each note of the tune has a stand on the truck, and every piece of
// the heap is either loose, on the bench, or in the pipe on one of those stands.
import ./melody { Note }
import ./pitch { Tuning, word_length }
import ./puzzle { HeapNumber, Puzzle, pieces_in, pieces_in_all }
import ./tunes { Tune }
import ./words

pub type Organ {
  pub readonly puzzle: Puzzle,
  pub readonly loose: List<u8>,
  pub readonly bench: Text,
  // The word on each stand, in the order of the puzzle's notes. An empty stand has "".
  pub readonly pipes: List<Text>,
}
  claim @pipes.size == @puzzle.notes.size
  claim every word in @pipes { word == "" or words.is_listed(word) }
  // No piece is in two places, and none is lost.
  claim every letter: u8 {
    pieces_in(@loose, letter) + pieces_in(@bench, letter) + pieces_in_all(@pipes, letter)
      == pieces_in(@puzzle.heap, letter)
  }

// Whatever a player does, the pipes never have more of a letter than the heap had.
pub proof fn no_piece_is_in_two_pipes(organ: Organ, letter: u8) {
  claim pieces_in_all(organ.pipes, letter) <= pieces_in(organ.puzzle.heap, letter)
}

// Of any two pipes that could be welded, the longer one sounds lower.
pub proof fn a_longer_pipe_sounds_lower(shorter: Str, longer: Str) {
  require words.is_listed(shorter) and words.is_listed(longer)
  require word_length(shorter) < word_length(longer)
  claim pitch.frequency(word_length(longer)) < pitch.frequency(word_length(shorter))

  pitch.longer_is_lower(word_length(shorter), word_length(longer))
}

pub fn Organ.new(puzzle: Puzzle) -> Organ {
  claim result.puzzle == puzzle and result.bench == "" and result.pipes.all(word => word == "")

  var loose = List<u8>()
  loose.extend(puzzle.heap)
  Organ { puzzle, loose, bench: "", pipes: List.filled(puzzle.notes.size, "") }
}

// Moves a loose piece to the end of the bench. Returns false if there's no such piece or no room.
pub fn Organ.pick_up(edit self, letter: pitch.Letter) -> Bool {
  claim result == (old @loose.has(letter) and old @bench.size < words.longest)
  claim if result { @bench.bytes == old @bench.bytes + [letter] } else { identical(self, old self) }
  claim @pipes == old @pipes and @puzzle == old @puzzle

  if @bench.size >= words.longest { return false }
  at = @loose.find(letter) else return false
  _ = @loose.remove(at)
  @bench.push(letter)
  true
}

// Returns one piece from the bench to the heap.
pub fn Organ.put_back(edit self, at: Size) {
  require at < @bench.size
  claim @bench.bytes == old @bench.bytes[..at] + old @bench.bytes[at + 1..]
  claim @pipes == old @pipes and @puzzle == old @puzzle

  @loose.push(@bench[at])
  @bench = @bench[..at] + @bench[at + 1..]
}

pub fn Organ.clear_bench(edit self) {
  claim @bench == "" and @pipes == old @pipes and @puzzle == old @puzzle

  @loose.extend(@bench)
  @bench = ""
}

// Welds the bench's pieces into a pipe, whether or not it's in tune. A pipe that was on the stand
// goes back to the heap. Returns false if the pieces don't spell a listed word.
pub fn Organ.weld(edit self, stand: Size) -> Bool {
  require stand < @pipes.size
  claim result == words.is_listed(old @bench)
  claim if result {
    @pipes == (old @pipes).with_item_at(stand, old @bench) and @bench == ""
  }

  claim if not result { identical(self, old self) }
  claim @puzzle == old @puzzle

  if not words.is_listed(@bench) { return false }
  @loose.extend(@pipes[stand])
  @pipes[stand] = @bench
  @bench = ""
  true
}

// Returns a pipe's pieces to the heap.
pub fn Organ.cut_up(edit self, stand: Size) {
  require stand < @pipes.size
  claim @pipes == (old @pipes).with_item_at(stand, "")
  claim @bench == old @bench and @puzzle == old @puzzle

  @loose.extend(@pipes[stand])
  @pipes[stand] = ""
}

pub fn Organ.note(self, stand: Size) -> Note { @puzzle.notes[stand] }

pub fn Organ.slack(self, stand: Size) -> Int {
  pitch.slack(@note(stand).length, @puzzle.tune.tolerance())
}

// How a word would sound on a stand.
pub fn Organ.tuning_of(self, word: Str, stand: Size) -> Tuning {
  pitch.tuning(word_length(word), @note(stand).length, @puzzle.tune.tolerance())
}

// How the pipe on a stand sounds, or none if there isn't one.
pub fn Organ.tuning(self, stand: Size) -> Tuning? {
  if @pipes[stand] == "" { none } else { @tuning_of(@pipes[stand], stand) }
}

pub fn Organ.is_in_tune(self, stand: Size) -> Bool { @tuning(stand)?.is_in_tune else false }

// The cards and the green marks show the slack, so a word that ends on a mark is never called sour.
pub proof fn the_mark_is_what_is_in_tune(organ: Organ, stand: Size, word: Str) {
  require stand < organ.pipes.size
  claim organ.tuning_of(word, stand).is_in_tune
    == ((word_length(word) - organ.puzzle.notes[stand].length).abs() <= organ.slack(stand))
}

pub fn Organ.stands(self) -> List<Size> { List.filled_by(@pipes.size, stand => stand) }

// The stands that have no pipe, from the lowest note to the highest.
pub fn Organ.bare_stands(self) -> List<Size> {
  claim every stand: Size { result.has(stand) == (@pipes.get(stand) == "") }
  claim every i in 1..result.size { result[i - 1] < result[i] }

  @stands().filter(stand => @pipes[stand] == "")
}

pub type Stars = Int where 0 <= it <= 3

// One star is for a pipe on every stand, two for all of them in tune, and three for all dead on.
pub fn Organ.stars(self) -> Stars {
  spec errors =
    range_list(0, @pipes.size).map(i => word_length(@pipes[i]) - @puzzle.notes[i].length)
  spec is_built = every word in @pipes { word != "" }
  claim (result >= 1) == is_built
  claim (result >= 2)
    == (is_built and every i in 0..@pipes.size {
      errors[i].abs() * 100 <= @puzzle.notes[i].length * @puzzle.tune.tolerance()
    })

  claim (result == 3) == (is_built and every i in 0..@pipes.size { errors[i] == 0 })

  if @pipes.has("") { return 0 }
  if not @stands().all(stand => @is_in_tune(stand)) { return 1 }
  if @stands().all(stand => @tuning(stand) == :dead_on) { 3 } else { 2 }
}

// Whether these could be an organ's pipes. That takes a listed word or "" for each stand, and
// enough pieces for all of them at once.
pub spec fn could_be_pipes(puzzle: Puzzle, pipes: [Text]) -> Bool {
  pipes.size == puzzle.notes.size
    and (every word in pipes { word == "" or words.is_listed(word) })
    and every letter: u8 {
      pieces_in_all(pipes, letter) <= pieces_in(puzzle.heap, letter)
    }
}

// Builds an organ from words that were saved or shared. Those could have been changed by hand, so
// each is picked up and welded as a player would, and one that can't be is left out.
pub fn Organ.rebuilt(puzzle: Puzzle, pipes: [Text]) -> Organ {
  spec is_honest = could_be_pipes(puzzle, pipes)
  claim never panics
  claim terminates
  claim result.puzzle == puzzle and result.bench == ""
  claim if is_honest { result.pipes == pipes }

  // No pipe is ever made up, or moved to another stand.
  claim every stand, word in result.pipes { word == "" or pipes.get(stand) == word }

  var organ = Organ(puzzle)
  for stand in 0..min(pipes.size, puzzle.notes.size) {
    invariant organ.puzzle == puzzle and organ.bench == ""
    invariant every i, word in organ.pipes { word == "" or (i < stand and word == pipes[i]) }
    invariant if is_honest {
      every i in 0..stand { organ.pipes[i] == pipes[i] }
    }

    invariant if is_honest {
      every letter: u8 {
        pieces_in_all(organ.pipes, letter) == pieces_in_all(pipes[..stand], letter)
      }
    }

    prove if is_honest {
      every letter: u8 {
        pieces_in(pipes[stand], letter) <= pieces_in(organ.loose, letter)
      }
    }

    if organ.lay_out(pipes[stand]) { _ = organ.weld(stand) }
    organ.clear_bench()
  }

  organ
}

fn Organ.lay_out(edit self, word: Str) -> Bool {
  spec is_possible = old @bench.size + word.size <= words.longest
    and word.bytes.all(letter => 'A' <= letter <= 'Z')
    and every letter: u8 { pieces_in(word, letter) <= pieces_in(old @loose, letter) }
  claim if is_possible { result }
  claim if result { @bench.bytes == old @bench.bytes + word.bytes }
  claim @pipes == old @pipes and @puzzle == old @puzzle

  for at, byte in word.bytes {
    invariant @pipes == old @pipes and @puzzle == old @puzzle
    invariant @bench.bytes == old @bench.bytes + word.bytes[..at]
    invariant if is_possible {
      every letter: u8 {
        pieces_in(word.bytes[at..], letter) <= pieces_in(@loose, letter)
      }
    }

    prove if is_possible { pieces_in(@loose, byte) >= 1 }
    letter = pitch.Letter.of(byte) else return false
    if not @pick_up(letter) { return false }
  }

  true
}

// A player can pick up and weld every heap's answer, and it earns three stars.
pub proof fn every_heap_can_be_solved(tune: Tune, number: HeapNumber) {
  spec puzzle = Puzzle(tune, number)
  claim Organ.rebuilt(puzzle, puzzle.answer).pipes == puzzle.answer
  claim Organ.rebuilt(puzzle, puzzle.answer).stars() == 3
}

// The stand that the bench's word would suit best. That's the chosen one, unless the word is in
// tune for another note, and nearer to it than that note's present pipe.
pub fn Organ.best_stand(self, chosen: Size) -> Size {
  if not words.is_listed(@bench) { return chosen }
  @stands().first_where(stand => @would_improve(stand)) else chosen
}

fn Organ.would_improve(self, stand: Size) -> Bool {
  target = @note(stand).length
  @tuning_of(@bench, stand).is_in_tune
    and (word_length(@bench) - target).abs() < (word_length(@pipes[stand]) - target).abs()
}

// The first empty stand from this one on, going round at the end, or else the first sour one, or
// else the first that isn't dead on.
pub fn Organ.next_to_work_on(self, from: Size) -> Size {
  in_turn = @stands().sorted_by(stand => stand < from)
  in_turn.first_where(stand => @pipes[stand] == "")
    else in_turn.first_where(stand => not @is_in_tune(stand))
    else in_turn.first_where(stand => @tuning(stand) != :dead_on)
    else from
}
