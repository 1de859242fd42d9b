// The draft's steps in a row, and the keys that tap them in.
import icons { Icon }
import ./composition { most_steps }
import ./editor
import ./melody { Note }

pub view Keypad() {
  <div class="keypad">
    <div class="tray"><Steps/></div>
    <StepTools/>
    <div class="keyboard" role="group" aria-label="Notes">
      <Octave notes={Note.all[..Int(Note.c4)]}/>
      <Octave notes={Note.all[Int(Note.c4)..]}/>
    </div>
    <div class="pauses">
      <button type="button" aria-label="Dash, to hold the note" on.click={editor.tap(:hold)}>
        <b>"-"</b>"Hold"
      </button>
      <button type="button" aria-label="Dot, for a rest" on.click={editor.tap(:rest)}>
        <b>"."</b>"Rest"
      </button>
    </div>
  </div>
}

// These are radio buttons, so that Tab passes them all at once and the arrows go along them.
view Steps() {
  live words = editor.draft.words()
  live chosen = editor.draft.chosen else @words.size

  <div
    class="steps"
    class.inserting={editor.draft.is_inserting}
    role="radiogroup"
    aria-label="Steps"
  >
    for at, word in @words key at {
      step = melody.step_named(word)
      name = step?.label() else word
      <label
        class="step"
        class.note={step is some(:note(_))}
        class.wrong={step is none or at >= most_steps}
      >
        <input
          type="radio"
          name="step"
          aria-label="Step {at + 1}, {name}"
          checked={at == @chosen}
          on.change={editor.choose(at)}
        />
        <span>{name}</span>
      </label>
    }
    <label class="step last">
      <input
        type="radio"
        name="step"
        aria-label="Add at the end"
        checked={@chosen == @words.size}
        on.change={editor.choose(@words.size)}
      />
      <Icon name={icons.plus}/>
    </label>
  </div>
}

view StepTools() {
  live count = editor.draft.words().size

  <div class="step-tools">
    if editor.draft.chosen is some(at) {
      <div class="segmented" role="group" aria-label="What a key does to step {at + 1}">
        <button
          type="button"
          aria-pressed={not editor.draft.is_inserting}
          on.click={editor.set_inserting(false)}
        >
          "Change"
        </button>
        <button
          type="button"
          aria-pressed={editor.draft.is_inserting}
          on.click={editor.set_inserting(true)}
        >
          "Insert before"
        </button>
      </div>
    } else {
      <p>
        if @count == 0 {
          "Tap a key to add a step."
        } else {
          "{@count} of {most_steps} steps. Choose one to change it."
        }
      </p>
    }
    <button type="button" disabled={@count == 0} on.click={editor.remove_step()}>
      <Icon name={icons.delete}/>
      if editor.draft.chosen is none { "Remove last" } else { "Remove" }
    </button>
  </div>
}

// A black key lies across the gap after the white keys that are below it.
view Octave(notes: [Note]) {
  <div class="octave">
    for at, note in notes key at {
      whites_below = notes[..at].count(lower => not lower.is_black())
      <button
        type="button"
        class="key"
        class.black={note.is_black()}
        style.--column={2 * whites_below + if note.is_black() { 0 } else { 1 }}
        on.click={editor.tap(:note(note))}
      >
        {note.label}
      </button>
    }
  </div>
}
