// The organ that's being worked on, and all that a player can do to it.
import extra/undo
import ./organ { Organ }
import ./pitch { Letter }
import ./puzzle { Puzzle, pieces_in }
import ./wording
import ./words

pub var organ = Organ(Puzzle(:buns, 1))

// The stand that the player has chosen to work on.
pub var stand: Size = 0

// Why the last thing that the player tried didn't work, or "" if it did.
pub var refusal = ""

var history = undo.History<Organ>.new(max_steps: 100)

pub live can_undo = @history.can_undo()
pub live is_word = words.is_listed(@organ.bench)
pub live best_stand = @organ.best_stand(@stand)

pub fn choose(stand: Size) {
  @stand = stand
  @refusal = ""
}

pub fn pick_up(letter: Letter) {
  @refusal = if @organ.pick_up(letter) { "" } else { wording.why_not_picked_up(@organ, letter) }
}

pub fn put_back(at: Size) {
  @organ.put_back(at)
  @refusal = ""
}

pub fn put_back_last() {
  if not @organ.bench.is_empty() { put_back(@organ.bench.size - 1) }
}

pub fn clear_bench() {
  @organ.clear_bench()
  @refusal = ""
}

pub fn weld(stand: Size) {
  before = copy @organ
  if not @organ.weld(stand) {
    @refusal = wording.why_not_welded(@organ.bench)
    return
  }

  @history.record(before)
  choose(@organ.next_to_work_on(stand))
}

pub fn cut_up(stand: Size) {
  @history.record(@organ)
  @organ.cut_up(stand)
  choose(stand)
}

pub fn undo_last() {
  @history.undo(edit @organ)
  @refusal = ""
}
