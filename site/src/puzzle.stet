// A heap of scrap for a tune. It's made from an answer, so it can always be solved.
import random
import ./melody { Note }
import ./pitch { word_length }
import ./tunes { Tune }
import ./words

// A tune and a heap's number always give the same pieces.
pub type HeapNumber = Int where 1 <= it <= 999_999

// Every heap has this many pieces beyond its answer, drawn from letters that are easy to use.
const spare_count = 8
const spare_letters = "AAAEEEEIIOOUDLNRRSSTT"

const longest_answer = 7

// How many pieces with this letter are in a word or a heap.
pub fn pieces_in(pieces: [u8], letter: u8) -> Int { pieces.count(piece => piece == letter) }

pub spec fn pieces_in_all(pipes: [Text], letter: u8) -> Int {
  pipes.sum(word => pieces_in(word, letter))
}

pub type Puzzle {
  pub readonly tune: Tune,
  pub readonly number: HeapNumber,
  pub readonly notes: List<Note>,
  pub readonly heap: Text,
  pub readonly answer: List<Text>,
}
  // The answer has a listed word of exactly the right length for each note of the tune.
  claim @notes == @tune.notes() and @answer.size == @notes.size
  claim every i in 0..@notes.size {
    words.is_listed(@answer[i]) and word_length(@answer[i]) == @notes[i].length
  }
  // The heap has enough pieces to weld all of those words at once.
  claim every letter: u8 { pieces_in_all(@answer, letter) <= pieces_in(@heap, letter) }
  // Nothing but the tune and the number decides the pieces, so a save or a link needs only those.
  claim (@answer, @heap) == deal(@notes, seed(@tune), @number)

pub fn Puzzle.new(tune: Tune, number: HeapNumber) -> Puzzle {
  // Every tune has a heap for every number.
  claim never panics
  claim terminates
  claim result.tune == tune and result.number == number

  notes = tune.notes()
  (answer, heap) = deal(notes, seed(tune), number)
  Puzzle { tune, number, notes, heap, answer }
}

pub proof fn is_dealt_again(puzzle: Puzzle) { claim Puzzle(puzzle.tune, puzzle.number) == puzzle }

// So no edit that keeps the set of notes can change a heap.
pub proof fn own_heaps_depend_only_on_the_notes(one: Tune, other: Tune, number: HeapNumber) {
  require one is :own(_) and other is :own(_) and one.notes() == other.notes()
  claim Puzzle(one, number).heap == Puzzle(other, number).heap
  claim Puzzle(one, number).answer == Puzzle(other, number).answer
}

// Chooses an answer, and makes a heap of its pieces and some spares.
fn deal(notes: [Note], tune_seed: Int, number: HeapNumber) -> (List<Text>, Text) {
  claim never panics
  claim terminates
  claim result.0.size == notes.size
  claim every i, word in result.0 {
    words.is_listed(word) and word_length(word) == notes[i].length
  }

  claim every letter: u8 {
    pieces_in_all(result.0, letter) <= pieces_in(result.1, letter)
  }

  var rng = random.stream(tune_seed, number)
  var answer = List<Text>(), heap = ""
  for note in notes {
    invariant every letter: u8 { pieces_in_all(answer, letter) == pieces_in(heap, letter) }

    word = choose_word(note, edit rng)
    heap.add(word)
    answer.push(word)
  }

  heap.add(choose_spares(edit rng))
  (answer, heap)
}

// A player's own tune is dealt by its set of notes, which has a bit for each.
fn seed(tune: Tune) -> Int {
  match tune {
    :classic(classic) => Int(classic)
    :own(_) => tune.notes().sum(note => 1 << Int(note))
  }
}

fn choose_word(note: Note, edit rng: random.Rng) -> Text {
  claim words.is_listed(result) and word_length(result) == note.length

  choices = stock.by_note[Int(note)]
  choices[rng.below(choices.size)]
}

// The words that answers are chosen from. Every note has at least one.
type Stock { by_note: List<List<Text>> }
  claim @by_note.size == Note.all.size
  claim every i, choices in @by_note {
    not choices.is_empty() and every word in choices {
      words.is_listed(word) and word_length(word) == Note.all[i].length
    }
  }

// The build works this out, so a note that has no word stops the build, and never a player's game.
const stock: Stock = gather_stock()

fn gather_stock() -> Stock {
  by_note = Note.all.map(note => {
    words.everyday.filter(word => word.size <= longest_answer and word_length(word) == note.length)
  })

  if by_note.any(choices => choices.is_empty()) { panic("no everyday word has a note's length") }
  Stock { by_note }
}

fn choose_spares(edit rng: random.Rng) -> Text {
  var spares = ""
  for _ in 0..spare_count { spares.push(spare_letters[rng.below(spare_letters.size)]) }
  spares
}
