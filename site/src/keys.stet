// The keyboard. A letter picks up its piece, and the other keys are commands.
import widgets/menus
import widgets/shortcuts { Command }
import ./game
import ./pitch { Letter }

pub type Action = weld | put_back | clear | lower_note | higher_note | undo

pub const commands: List<Command<Action>> = [
  Command { id: :weld, label: "Weld the word", keys: "enter" },
  Command { id: :put_back, label: "Put back the last piece", keys: "backspace" },
  Command { id: :clear, label: "Clear the bench", keys: "escape" },
  Command { id: :lower_note, label: "Go to the note below", keys: "left" },
  Command { id: :higher_note, label: "Go to the note above", keys: "right" },
  Command { id: :undo, label: "Undo", keys: "mod+z" },
]

var listener = shortcuts.Listener()

// Enter welds only while the page itself has the focus, since otherwise it presses a button.
pub fn focus_page() {
  menus.close_menu()
  Window.focus("yard")
}

// A button that's pressed by the keyboard keeps the focus, and one that's clicked doesn't.
pub fn release_focus(click: PointerEvent) {
  if click.click_count > 0 { focus_page() }
}

pub fn press(event: KeyEvent) {
  if event.key == "Enter" and (event.repeat or not event.target_is_self) { return }
  match @listener.press(event, commands) {
    some(command) => run(command)
    none => game.pick_up(typed_letter(event) else return)
  }

  event.prevent_default()
  focus_page()
}

// For a control that would otherwise take a letter for itself.
pub fn press_letter(event: KeyEvent) {
  if typed_letter(event) is none { return }
  event.stop_propagation()
  press(event)
}

fn run(command: Action) {
  count = game.organ.pipes.size
  match command {
    :weld => game.weld(game.best_stand)
    :put_back => game.put_back_last()
    :clear => game.clear_bench()
    :lower_note => game.choose((game.stand + count - 1) % count)
    :higher_note => game.choose((game.stand + 1) % count)
    :undo => game.undo_last()
  }
}

fn typed_letter(event: KeyEvent) -> Letter? {
  if event.key.size != 1 or event.ctrl or event.meta or event.alt { return none }
  Letter.of(event.key.upper_ascii()[0])
}
