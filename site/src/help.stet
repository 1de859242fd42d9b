// How to play.
import icons { Icon }
import widgets/dialog
import widgets/shortcuts
import ./keys
import ./metal
import ./pitch { piece_length, word_length }
import ./rating { Rating }

pub view Help() {
  var is_open = false

  fn close() {
    @is_open = false
    keys.focus_page()
  }

  <button
    class="ghost icon"
    aria-label="How to play"
    data-tip="How to play"
    on.click={@is_open = true}
  >
    <Icon name={icons.circle_question_mark}/>
  </button>
  if @is_open {
    <dialog.Dialog class="help" aria-label="How to play" on.close={close()}>
      <h2 tabindex="-1" autofocus>"How to play"</h2>
      <Rules/>
      <Sending/>
      <OwnTunes/>
      <div class="wide-only"><shortcuts.Sheet commands={keys.commands}/></div>
      <footer><button class="primary" on.click={close()}>"Get welding"</button></footer>
    </dialog.Dialog>
  }
}

view Rules() {
  <p>
    "Every letter is a piece of exhaust, from A at 5 cm to Z at 30 cm. Spell a word, and its pieces "
    "weld into one pipe. Longer pipes sound lower, and anagrams sound the same."
  </p>
  <div class="examples"><Example word="HORN"/><Example word="TUBA"/><Example word="ABUT"/></div>
  <p>
    "Each note of the tune needs a pipe, all from the same heap. You can weld any word onto any "
    "note, but the truck plays exactly what you built. Every heap can play its tune dead on."
  </p>
  <ul class="grades">
    <li><Rating stars={1}/>"A pipe for every note"</li>
    <li><Rating stars={2}/>"Every pipe ends in its green mark"</li>
    <li><Rating stars={3}/>"Every pipe is right to the centimeter"</li>
  </ul>
}

view Sending() {
  <h3>"Send it to a friend"</h3>
  <p>
    "Press "
    <Icon name={icons.link}/>
    "“Copy a link” at any time, to send your truck as it stands, "
    "with any pipes or none. Pieces on the bench aren't sent. Your friend can hear it, and try the "
    "same heap without your pipes."
  </p>
}

view OwnTunes() {
  <h3>"Your own tunes"</h3>
  <p>
    "Choose “Write a tune” at the end of the menu of tunes. Tap in up to 64 steps, with 3 to 9 "
    "different notes, or type them with spaces between, as in " <b>"G3 - A3 . F#3"</b> ". A dash "
    "holds the note before it, and a dot is a rest. Choose a step to change it, insert before it or "
    "remove it."
  </p>
  <p>
    "The pencil beside the menu edits or deletes your tune. Its pipes and stars last as long as it "
    "has the same set of notes. A link carries the whole tune, so copy one before you weld to "
    "keep your words a secret."
  </p>
}

view Example(word: Str) {
  <div class="example">
    for at, letter in word.bytes key at {
      <span class="piece metal-{metal.of(letter).name}" style.--length={piece_length(letter)}>
        "{Char(letter)}"
      </span>
    }
    <span class="measure">
      "{word_length(word)} cm, {pitch.frequency(word_length(word)).to_fixed(0)} Hz"
    </span>
  </div>
}
