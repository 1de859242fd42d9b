// The editor's screen, where a tune is written.
import icons { Icon }
import ./composition { Speed }
import ./editor
import ./keypad { Keypad }
import ./melody
import ./scenery { Mechanic, Scenery }
import ./show
import ./wires { Wires }

pub view Editor() {
  <main class="editor">
    <form aria-label="Your tune" novalidate on.submit={editor.save()}>
      <Fields/>
      <Sky/>
      <Keypad/>
      <Choices/>
    </form>
  </main>
}

view Fields() {
  <div class="fields">
    <h2>
      if editor.edited is none { "Write a tune" } else { "Edit your tune" }
    </h2>
    <label>
      "Title"
      <input
        autofocus
        autocomplete="off"
        value={editor.draft.title}
        on.input={editor.set_title(value)}
      />
    </label>
    <div class="segmented" role="group" aria-label="Speed">
      for speed in Speed.all {
        <button
          type="button"
          aria-pressed={speed == editor.draft.speed}
          on.click={editor.set_speed(speed)}
        >
          {speed.label}
        </button>
      }
    </div>
    <label>
      "Melody"
      <textarea
        aria-label="Melody"
        aria-describedby="notation"
        placeholder="Tap the keys, or type as in G3 - A3 B3 . F#3"
        autocapitalize="off"
        autocomplete="off"
        autocorrect="off"
        spellcheck="false"
        value={editor.draft.typed}
        on.input={editor.set_typed(value)}
        on.keydown.enter.prevent={editor.save()}
      ></textarea>
      <small id="notation">
        "Notes go from D3 to A4. A dash holds a note, and a dot is a rest."
      </small>
    </label>
  </div>
}

view Sky() {
  live notes = melody.notes_in(editor.draft.steps())

  <div class="sky">
    <svg
      viewBox="0 0 800 620"
      preserveAspectRatio="xMidYMax meet"
      role="img"
      aria-label="The melody, as birds on wires"
    >
      <Scenery/>
      <Wires notes={@notes} tunings={@notes.map(_ => none)} music={editor.music} room={200.0}/>
      <Mechanic/>
    </svg>
    if @notes.is_empty() { <p>"Write a note, and a bird will land here."</p> }
    <button type="button" disabled={@notes.is_empty()} on.click={show.toggle(:draft(editor.music))}>
      <Icon name={if show.performer is none { icons.bird } else { icons.square }}/>
      if show.performer is none { "Hear the tune" } else { "Hush the birds" }
    </button>
  </div>
}

view Choices() {
  <div class="choices">
    <p id="refusal" class="refusal" role="alert">{editor.refusal}</p>
    if editor.edited is not none {
      <button type="button" class="ghost delete" on.click={editor.delete()}>
        <Icon name={icons.trash_2}/>"Delete"
      </button>
    }
    <button type="button" class="cancel" on.click={editor.close()}>"Cancel"</button>
    <button class="primary">"Save"</button>
  </div>
}
