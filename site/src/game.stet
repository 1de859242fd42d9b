// The organ that's being worked on, and all that a player can do to it.
import extra/undo
import widgets/toasts
import ./entry { Entry }
import ./hints { Hint }
import ./organ { Organ }
import ./pitch { Letter, piece_length, word_length }
import ./puzzle { HeapNumber }
import ./saves { in_browser }
import ./show
import ./speaker { Speaker }
import ./synth { Sound }
import ./wording
import ./words

pub live saves = in_browser(on.outside_change: reload_if_changed())

// The tune that's open.
pub var entry = @saves.unless_deleted(@saves.last_opened)

pub var organ = saved_organ()

// Whatever a handler does to the pipes or the heap, it saves. Every page test checks this after
// each of its steps.
tested claim saved_organ().pipes == @organ.pipes
tested claim saved_organ().puzzle == @organ.puzzle

fn saved_organ() -> Organ { @saves.kept(@entry).organ() }

// The stand that the player has chosen to work on.
pub var stand = @organ.next_to_work_on(0)

// Why the last thing that the player tried didn't work, or "" if it did.
pub var refusal = ""

pub var hint: Hint? = none

// All that Undo puts back.
type Work { organ: Organ, stand: Size }

var history = undo.History<Work>.new(max_steps: 100)

fn work_in_hand() -> Work { Work { organ: @organ, stand: @stand } }

pub live job = @saves.kept(@entry).job
pub live can_undo = @history.can_undo()
pub live is_word = words.is_listed(@organ.bench)
pub live best_stand = @organ.best_stand(@stand)

// A pipe that's dead on needs no hint, so then the hint is for another.
live stand_to_hint = if @organ.tuning(@stand) == :dead_on {
  @organ.next_to_work_on(@stand)
} else {
  @stand
}

pub live is_hint_for_stand = @hint?.stand == @stand_to_hint

pub live can_hint =
  @organ.stars() < 3 and not (@is_hint_for_stand and (@hint?.is_spelled_out() else false))

// Chooses a stand, and sounds its pipe if it has one.
pub fn choose(stand: Size) {
  @stand = stand
  @refusal = ""
  if @organ.pipes[stand] != "" { make_noise(:toot(word_length(@organ.pipes[stand]))) }
}

pub fn pick_up(letter: Letter) {
  turn_to_bench()
  if not @organ.pick_up(letter) { return refuse(wording.why_not_picked_up(@organ, letter)) }
  make_noise(:clank(piece_length(letter)))
}

pub fn put_back(at: Size) {
  turn_to_bench()
  @organ.put_back(at)
}

pub fn put_back_last() {
  if not @organ.bench.is_empty() { put_back(@organ.bench.size - 1) }
}

pub fn clear_bench() {
  turn_to_bench()
  @organ.clear_bench()
}

fn turn_to_bench() {
  @refusal = ""
  show.note_use_of_bench()
}

pub fn weld(stand: Size) {
  before = work_in_hand()
  if not @organ.weld(stand) { return refuse(wording.why_not_welded(@organ.bench)) }
  @history.record(before)
  @stand = @organ.next_to_work_on(stand)
  after_change()
  make_noise(:weld(word_length(@organ.pipes[stand])))
}

// A hint outlasts this, since it may have asked for it.
pub fn cut_up(stand: Size) {
  kept_hint = copy @hint
  @history.record(work_in_hand())
  @organ.cut_up(stand)
  after_change()
  @hint = kept_hint
  @stand = kept_hint?.stand else stand
  make_noise(:cut)
}

pub fn undo_last() {
  var work = work_in_hand()
  if not @history.undo(edit work) { return }
  @organ = work.organ
  @stand = work.stand

  // Going back to a heap mustn't erase what another tab has welded there since.
  kept = @job.organ_from(@organ.puzzle.tune, @organ.puzzle.number)
  if kept.puzzle.number != @job.heap and kept.pipes != @organ.pipes { load(kept) }
  after_change()
}

// Gives the first letter of a word for the chosen stand, or one more of the same word.
pub fn ask_for_hint() {
  @stand = @stand_to_hint
  if edit @hint is some(given) and given.stand == @stand {
    given.shown += 1
  } else {
    @hint = hints.for_stand(@organ, @stand)
  }
}

pub fn next_heap() { take_heap(@job.fresh_heap()) }

// Goes to another of the tune's heaps, and to any pipes that were left there.
pub fn take_heap(number: HeapNumber) {
  if number == @organ.puzzle.number { return }
  if @organ.pipes.any(word => word != "") {
    toasts.show("Your pipes from heap no. {@organ.puzzle.number} are kept under Other heaps.")
  }

  @history.record(work_in_hand())
  @organ = @job.organ_from(@organ.puzzle.tune, number)
  @stand = 0
  after_change()
}

pub fn open_tune(entry: Entry) {
  if entry != @entry { open_afresh(entry) }
}

// Opens a tune as it was saved, with an empty bench and nothing to undo, even if it's open already.
pub fn open_afresh(entry: Entry) {
  @entry = entry
  load(saved_organ())
  @saves.set_last_opened(entry)
}

// The bench and Undo carry on, unless it's this tune that another tab has changed.
fn reload_if_changed() {
  @entry = @saves.unless_deleted(@entry)
  kept = saved_organ()
  if kept.puzzle != @organ.puzzle or kept.pipes != @organ.pipes { load(kept) }
}

fn load(organ: Organ) {
  @organ = organ
  @stand = organ.next_to_work_on(0)
  @history.clear()
  settle()
}

fn after_change() {
  @saves.park(@entry, @organ)
  settle()
}

// Neither a hint nor a performance should go on with pipes that are no longer on the truck.
fn settle() {
  @refusal = ""
  @hint = none
  show.stop_own_truck()
}

fn refuse(reason: Str) {
  @refusal = reason
  make_noise(:thud)
}

// The workshop keeps quiet during a performance.
fn make_noise(sound: Sound) {
  if show.performer is none and not @saves.is_quiet { Speaker.play(sound) }
}
