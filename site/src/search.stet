// A search for everyday words that would finish an organ. It gives up rather than take too long.
import ./organ { Organ }
import ./pitch { word_length }
import ./puzzle { pieces_in }
import ./words

// The most words that one search tries on a stand.
const patience = 2000

// A stand that needs a pipe, and the words that would do, with the best first.
type Opening { stand: Size, choices: List<Text> }

type Search { pipes: List<Text>, stock: List<Int>, tries_left: Int = patience }

// Returns a word for every stand, leaving the pipes that are there. With `is_exact`, each new word
// is dead on, and otherwise it's at least in tune.
pub fn finish(organ: Organ, is_exact: Bool) -> List<Text>? {
  stock = List.filled_by(26, i => pieces_in(organ.loose, u8('A' + i)))
  var search = Search { pipes: organ.pipes, stock }
  openings = organ.stands()
    .filter(stand => organ.pipes[stand] == "")
    .map(stand => opening(organ, stand, is_exact))
  if search.fill(openings) { search.pipes } else { none }
}

fn opening(organ: Organ, stand: Size, is_exact: Bool) -> Opening {
  target = organ.note(stand).length
  slack = if is_exact { 0 } else { organ.slack(stand) }
  choices = words.everyday.filter(word => (word_length(word) - target).abs() <= slack)
  Opening { stand, choices: choices.sorted_by(word => (word_length(word) - target).abs()) }
}

// Taking the stand with the fewest choices first finds a dead end soonest.
fn Search.fill(edit self, openings: [Opening]) -> Bool {
  narrowed = openings
    .map(open => Opening {
      stand: open.stand,
      choices: open.choices.filter(word => @can_spell(word)),
    })
    .sorted_by(open => open.choices.size)
  hardest = narrowed.first() else return true
  for word in hardest.choices {
    if @tries_left == 0 { return false }
    @tries_left -= 1
    @pipes[hardest.stand] = word
    @restock(word, -1)
    if @fill(narrowed[1..]) { return true }
    @restock(word, 1)
  }

  false
}

fn Search.can_spell(self, word: Str) -> Bool {
  word.bytes.all(letter => pieces_in(word, letter) <= @stock[letter - 'A'])
}

fn Search.restock(edit self, word: Str, change: Int) {
  for letter in word.bytes { @stock[letter - 'A'] += change }
}
