// The editor's state, which editor_view.stet draws. Nothing else changes until its tune is saved.
import widgets/dialog
import ./composition { Composition, Speed }
import ./draft { Draft }
import ./entry { TuneId }
import ./folder { Consent, Question }
import ./game
import ./keys
import ./melody { Step }
import ./repertoire
import ./score
import ./show
import ./speaker { Speaker }

pub var is_open = false

pub data SavedTune { id: TuneId, composition: Composition }

// The tune that's being edited, as it was when the editor opened, or none if the draft is of a new
// one.
pub var edited: SavedTune? = none

pub var draft = blank_draft()

// Why the draft wasn't saved, or "" if it has changed since.
pub var refusal = ""

pub live music = score.of_steps(@draft.steps(), @draft.speed.step_ms)

fn blank_draft() -> Draft { Draft("", :medium, []) }

pub fn start_new() { open(none, blank_draft()) }

pub fn start_editing() {
  (:own(id), :own(tune)) = (game.entry, game.organ.puzzle.tune) else return
  open(SavedTune { id, composition: tune }, Draft(tune.title, tune.speed, tune.steps))
}

fn open(edited: SavedTune?, draft: Draft) {
  show.stop()
  @edited = edited
  @draft = draft
  @refusal = ""
  @is_open = true
}

pub fn close() {
  show.stop()
  @is_open = false
  keys.focus_page()
}

pub fn set_title(title: Str) {
  @draft.title = title
  @refusal = ""
}

pub fn set_speed(speed: Speed) {
  @draft.speed = speed
  show.stop()
}

pub fn set_typed(typed: Str) {
  @draft.set_typed(typed)
  after_change()
}

pub fn choose(at: Size) { @draft.choose(at) }

pub fn set_inserting(is_inserting: Bool) { @draft.is_inserting = is_inserting }

// A note is part of the tune, so it sounds even if the workshop's noises are off.
pub fn tap(step: Step) {
  @draft.tap(step)
  after_change()
  if step is :note(note) { Speaker.play(:toot(note.length)) }
}

pub fn remove_step() {
  @draft.remove()
  after_change()
}

// The birds shouldn't go on with a melody that's no longer on the wires.
fn after_change() {
  @refusal = ""
  show.stop()
}

// If another tab has deleted the tune meanwhile, this adds it again, so that no writing is lost.
pub action save() {
  skip if running

  written = composition.from_typing(@draft.title, @draft.speed, @draft.typed) catch reason {
    @refusal = reason.sentence()
    return Window.scroll_into_view("refusal")
  }

  tune = copy @edited else {
    repertoire.add(written)
    return close()
  }

  // Another tab can go on working while a question is open, so each yes is followed by a fresh try.
  var consent = Consent { tune: tune.composition }
  loop {
    repertoire.save_edit(tune.id, written, consent) catch question {
      if not await ask(question) { return }
      match question {
        :replace(theirs) => consent.tune = theirs
        :start_again => consent.may_lose_work = true
      }

      continue
    }

    return close()
  }
}

fn ask(question: Question) -> Bool {
  match question {
    :replace(_) => await dialog.confirm(
      "Another tab has changed this tune. Replace it?",
      accept: "Replace it",
      decline: "Keep writing",
      is_destructive: true,
    )
    :start_again => await dialog.confirm(
      "Start this tune again?",
      detail: "Other notes need other heaps, so all of its pipes and stars will be lost.",
      accept: "Start again",
      decline: "Keep writing",
      is_destructive: true,
    )
  }
}

pub action delete() {
  skip if running

  tune = copy @edited else return
  is_sure = await dialog.confirm(
    "Delete “{tune.composition.title}”?",
    detail: "Its pipes and stars go with it. Links that you've sent will still play.",
    accept: "Delete it",
    decline: "Keep it",
    is_destructive: true,
  )
  if not is_sure { return }
  repertoire.delete(tune.id)
  close()
}
