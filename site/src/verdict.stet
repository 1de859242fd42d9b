// The verdict that follows a performance on a whole organ.
import browser
import icons { Icon }
import widgets/dialog
import ./classics { Classic }
import ./game
import ./keys
import ./organ { Organ }
import ./rating { Rating }
import ./recording
import ./sharing
import ./show
import ./tuners { Tuners }
import ./wording

pub view Verdict(organ: Organ) {
  <dialog.Dialog class="verdict" aria-label="The verdict" on.close={close()}>
    <div class="outcome">
      <div class="stars"><Rating stars={organ.stars()}/></div>
      <h2>{wording.verdict(organ)}</h2>
      <p>{wording.verdict_detail(organ)}</p>
    </div>
    <Tuners organ={organ}/>
    <div class="keepsakes">
      <button class="ghost" on.click={sharing.copy_link(organ)}>
        <Icon name={icons.link}/>"Copy a link for a friend"
      </button>
      <button class="ghost" on.click={save_recording(organ)}>
        <Icon name={icons.download}/>"Save the recording"
      </button>
    </div>
    <footer>
      if organ.stars() >= 2 and organ.puzzle.tune.next() is some(next) {
        <button on.click={close()}>"Stay here"</button>
        <button class="primary" autofocus on.click={go_on_to(next)}>"Next: {next.title}"</button>
      } else {
        <button class="primary" autofocus on.click={close()}>"Back to the yard"</button>
      }
    </footer>
  </dialog.Dialog>
}

fn close() {
  show.close_verdict()
  keys.focus_page()
}

fn go_on_to(tune: Classic) {
  close()
  game.open_tune(:classic(tune))
}

fn save_recording(organ: Organ) {
  name = recording.file_name(organ.puzzle.tune.title())
  Files.download(File([Uint8Array(recording.wav(organ))], name, type: "audio/wav"))
}
