// The tune that's being written. Nothing else changes until it's saved.
import page
import ./composition { Speed }
import ./draft { Draft }
import ./folder { TuneId }
import ./game
import ./keys
import ./score
import ./show
import ./wording

pub var is_open = false
pub var draft = Draft {}

// Why the draft wasn't saved, or "" if it has changed since.
pub var refusal = ""

pub live music = score.of_steps(@draft.steps(), @draft.speed.step_ms)

// The tune that the draft will be saved as.
var id: TuneId = ""

pub fn start_new() { open(page.uuid(), Draft {}) }

fn open(id: TuneId, draft: Draft) {
  show.stop()
  @id = id
  @draft = draft
  @refusal = ""
  @is_open = true
}

pub fn close() {
  show.stop()
  @is_open = false
  keys.focus_page()
}

pub fn set_title(title: Str) {
  @draft.title = title
  @refusal = ""
}

pub fn set_speed(speed: Speed) {
  @draft.speed = speed
  show.stop()
}

pub fn set_typed(typed: Str) {
  @draft.typed = typed
  after_change()
}

// The birds shouldn't go on with a melody that's no longer on the wires.
fn after_change() {
  @refusal = ""
  show.stop()
}

pub fn save() {
  written = composition.from_typing(@draft.title, @draft.speed, @draft.typed) catch reason {
    @refusal = wording.why_not_saved(reason)
    return Window.scroll_into_view("refusal")
  }

  game.save_tune(@id, written)
  close()
}
