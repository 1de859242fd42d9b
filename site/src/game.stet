// The organ that's being worked on, and all that a player can do to it.
import page
import storage
import extra/undo
import widgets/toasts
import ./classics { Classic }
import ./composition { Composition }
import ./entry { Entry, TuneId }
import ./folder { Consent, Folder }
import ./garage { Garage }
import ./hints { Hint }
import ./job { Job }
import ./organ { Organ }
import ./pitch { Letter, piece_length, word_length }
import ./puzzle { HeapNumber }
import ./show
import ./speaker { Speaker }
import ./synth { Sound }
import ./tunes { Tune }
import ./wording
import ./words

// Earlier versions saved here. It stands in until there's a save in the slot below.
live old_save = storage.slot("garage", Garage {}, on.outside_change: follow_other_tab())

// Only the area :unsent outlasts a browser that's killed.
pub live saved =
  storage.slot("garage", @old_save.value, area: :unsent, on.outside_change: follow_other_tab())

// These have a slot of their own, since a tab that's still running a version from before there were
// any would drop them from the garage.
live own =
  storage.slot("tunes", Folder {}, area: :unsent, on.outside_change: follow_other_tabs_tunes())

// The folder as this tab last left it, after saving, deleting or accepting a tune.
var last_written = Folder {}

// The menu of tunes, which has the nine and then the player's own.
pub live entries =
  Classic.all.map(tune => Entry.classic(tune)) + @own.value.tunes.keys().map(id => Entry.own(id))

// The entry that's open.
pub var entry = unless_deleted(@saved.value.last_opened())

pub var organ = saved_organ(@entry)

// Whatever a handler does to the pipes or the heap, it saves. Every page test checks this after
// each of its steps.
tested claim saved_organ(@entry).pipes == @organ.pipes
tested claim saved_organ(@entry).puzzle == @organ.puzzle

fn unless_deleted(entry: Entry) -> Entry {
  if entry is :own(id) and not @own.value.tunes.has(id) { :classic(:buns) } else { entry }
}

pub fn tune_at(entry: Entry) -> Tune {
  match entry {
    :classic(tune) => :classic(tune)
    :own(id) => :own(@own.value.tunes[id].composition)
  }
}

pub fn job_at(entry: Entry) -> Job {
  match entry {
    :classic(tune) => @saved.value.job(tune)
    :own(id) => @own.value.tunes[id].job
  }
}

fn saved_organ(entry: Entry) -> Organ {
  match entry {
    :classic(tune) => @saved.value.organ(tune)
    :own(id) => @own.value.tunes[id].organ()
  }
}

// The stand that the player has chosen to work on.
pub var stand = @organ.next_to_work_on(0)

// Why the last thing that the player tried didn't work, or "" if it did.
pub var refusal = ""

pub var hint: Hint? = none

// All that Undo puts back.
type Work { organ: Organ, stand: Size }

var history = undo.History<Work>.new(max_steps: 100)

fn work_in_hand() -> Work { Work { organ: @organ, stand: @stand } }

pub live job = job_at(@entry)
pub live can_undo = @history.can_undo()
pub live is_word = words.is_listed(@organ.bench)
pub live best_stand = @organ.best_stand(@stand)

// A pipe that's dead on needs no hint, so then the hint is for another.
live stand_to_hint = if @organ.tuning(@stand) == :dead_on {
  @organ.next_to_work_on(@stand)
} else {
  @stand
}

pub live is_hint_for_stand = @hint?.stand == @stand_to_hint

pub live can_hint =
  @organ.stars() < 3 and not (@is_hint_for_stand and (@hint?.is_spelled_out() else false))

// Chooses a stand, and sounds its pipe if it has one.
pub fn choose(stand: Size) {
  @stand = stand
  @refusal = ""
  if @organ.pipes[stand] != "" { make_noise(:toot(word_length(@organ.pipes[stand]))) }
}

pub fn pick_up(letter: Letter) {
  turn_to_bench()
  if not @organ.pick_up(letter) { return refuse(wording.why_not_picked_up(@organ, letter)) }
  make_noise(:clank(piece_length(letter)))
}

pub fn put_back(at: Size) {
  turn_to_bench()
  @organ.put_back(at)
}

pub fn put_back_last() {
  if not @organ.bench.is_empty() { put_back(@organ.bench.size - 1) }
}

pub fn clear_bench() {
  turn_to_bench()
  @organ.clear_bench()
}

fn turn_to_bench() {
  @refusal = ""
  show.skip_review()
}

pub fn weld(stand: Size) {
  before = work_in_hand()
  if not @organ.weld(stand) { return refuse(wording.why_not_welded(@organ.bench)) }
  @history.record(before)
  @stand = @organ.next_to_work_on(stand)
  after_change()
  make_noise(:weld(word_length(@organ.pipes[stand])))
}

// A hint outlasts this, since it may have asked for it.
pub fn cut_up(stand: Size) {
  kept_hint = copy @hint
  @history.record(work_in_hand())
  @organ.cut_up(stand)
  after_change()
  @hint = kept_hint
  @stand = kept_hint?.stand else stand
  make_noise(:cut)
}

pub fn undo_last() {
  var work = work_in_hand()
  if not @history.undo(edit work) { return }
  @organ = work.organ
  @stand = work.stand

  // Going back to a heap mustn't erase what another tab has welded there since.
  kept = @job.organ_from(@organ.puzzle.tune, @organ.puzzle.number)
  if kept.puzzle.number != @job.heap and kept.pipes != @organ.pipes { load(kept) }
  after_change()
}

// Gives the first letter of a word for the chosen stand, or one more of the same word.
pub fn ask_for_hint() {
  @stand = @stand_to_hint
  if edit @hint is some(given) and given.stand == @stand {
    given.shown += 1
  } else {
    @hint = hints.for_stand(@organ, @stand)
  }
}

pub fn next_heap() { take_heap(@job.fresh_heap()) }

// Goes to another of the tune's heaps, and to any pipes that were left there.
pub fn take_heap(number: HeapNumber) {
  if number == @organ.puzzle.number { return }
  if @organ.pipes.any(word => word != "") {
    toasts.show("Your pipes from heap no. {@organ.puzzle.number} are kept under Other heaps.")
  }

  @history.record(work_in_hand())
  @organ = @job.organ_from(@organ.puzzle.tune, number)
  @stand = 0
  after_change()
}

pub fn open_tune(entry: Entry) {
  if entry != @entry { open_afresh(entry) }
}

fn open_afresh(entry: Entry) {
  @entry = entry
  load(saved_organ(entry))
  @saved.change(it => it.open(entry))
}

pub fn add_tune(composition: Composition) {
  random_id = page.uuid()
  id = @own.change(it => it.add(random_id, composition))
  @last_written = @own.value
  open_afresh(:own(id))
}

// Fails with any question that has to be asked first. That's judged from what's in the browser's
// storage, since this tab may not have heard of another's edit yet.
pub fn edit_tune(id: TuneId, composition: Composition, consent: Consent) {
  @own.change(it => it.save_edit(id, composition, consent))
  @last_written = @own.value
  open_afresh(:own(id))
}

pub fn delete_tune(id: TuneId) {
  @own.change(it => it.delete(id))
  @last_written = @own.value
  open_afresh(:classic(:buns))
}

// Opens the tune in a friend's link, and adds it to the menu if it isn't there.
pub fn accept_tune(tune: Tune) {
  match tune {
    :classic(classic) => open_tune(:classic(classic))
    :own(composition) => {
      random_id = page.uuid()
      id = @own.change(it => it.accept(random_id, composition))
      @last_written = @own.value
      open_tune(:own(id))
    }
  }
}

pub fn set_quiet(is_quiet: Bool) { @saved.change(it => it.is_quiet = is_quiet) }

// If the other tab has saved over this one's tunes, they're put back. But a save that's been wiped,
// or can't be read, is left as it is.
fn follow_other_tabs_tunes() {
  written = copy @last_written
  if @own.found is some(found) and found.is_behind(written) {
    @own.change(it => it.catch_up_with(written))
  }

  follow_other_tab()
}

fn follow_other_tab() {
  @entry = unless_deleted(@entry)
  kept = saved_organ(@entry)
  if kept.puzzle != @organ.puzzle or kept.pipes != @organ.pipes { load(kept) }
}

fn load(organ: Organ) {
  @organ = organ
  @stand = organ.next_to_work_on(0)
  @history.clear()
  settle()
}

fn after_change() {
  changed = copy @organ
  match copy @entry {
    :classic(tune) => @saved.change(it => it.park(tune, changed))
    :own(id) => {
      @saved.change(it => it.open(:own(id)))
      @own.change(it => it.park(id, changed))
    }
  }

  settle()
}

// Neither a hint nor a performance should go on with pipes that are no longer on the truck.
fn settle() {
  @refusal = ""
  @hint = none
  show.stop_own_truck()
}

fn refuse(reason: Str) {
  @refusal = reason
  make_noise(:thud)
}

// The workshop keeps quiet during a performance.
fn make_noise(sound: Sound) {
  if show.performer is none and not @saved.value.is_quiet { Speaker.play(sound) }
}
