// The tune that's being written. Nothing else changes until it's saved.
import page
import ./composition { Speed }
import ./draft { Draft }
import ./folder { TuneId }
import ./game
import ./keys
import ./melody { Step }
import ./score
import ./show
import ./speaker { Speaker }
import ./wording

pub var is_open = false
pub var draft = blank_draft()

// Why the draft wasn't saved, or "" if it has changed since.
pub var refusal = ""

pub live music = score.of_steps(@draft.steps(), @draft.speed.step_ms)

// The tune that the draft will be saved as.
var id: TuneId = ""

fn blank_draft() -> Draft { Draft("", :medium, []) }

pub fn start_new() { open(page.uuid(), blank_draft()) }

fn open(id: TuneId, draft: Draft) {
  show.stop()
  @id = id
  @draft = draft
  @refusal = ""
  @is_open = true
}

pub fn close() {
  show.stop()
  @is_open = false
  keys.focus_page()
}

pub fn set_title(title: Str) {
  @draft.title = title
  @refusal = ""
}

pub fn set_speed(speed: Speed) {
  @draft.speed = speed
  show.stop()
}

pub fn set_typed(typed: Str) {
  @draft.set_typed(typed)
  after_change()
}

pub fn choose(at: Size) { @draft.choose(at) }

pub fn set_inserting(is_inserting: Bool) { @draft.is_inserting = is_inserting }

// A note is part of the tune, so it sounds even if the workshop's noises are off.
pub fn tap(step: Step) {
  @draft.tap(step)
  after_change()
  if step is :note(note) { Speaker.play(:toot(note.length)) }
}

pub fn remove_step() {
  @draft.remove()
  after_change()
}

// The birds shouldn't go on with a melody that's no longer on the wires.
fn after_change() {
  @refusal = ""
  show.stop()
}

pub fn save() {
  written = composition.from_typing(@draft.title, @draft.speed, @draft.typed) catch reason {
    @refusal = wording.why_not_saved(reason)
    return Window.scroll_into_view("refusal")
  }

  game.save_tune(@id, written)
  close()
}
