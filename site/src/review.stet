// The verdict that follows a performance on a whole organ.
import browser
import icons { Icon }
import widgets/dialog
import ./game
import ./organ { Organ }
import ./pitch
import ./rating { Rating }
import ./score
import ./show
import ./synth
import ./tape
import ./tunes { Tune }
import ./wording

pub view Review(organ: Organ) {
  <dialog.Dialog class="review" aria-label="The verdict" on.close={close()}>
    <div class="verdict">
      <div class="stars"><Rating stars={organ.stars()}/></div>
      <h2>{wording.verdict(organ)}</h2>
      <p>{wording.verdict_detail(organ)}</p>
    </div>
    <ul class="tuners">
      for stand in organ.stands() { <Tuner organ={organ} stand={stand}/> }
    </ul>
    <div class="keepsakes">
      <button class="ghost" on.click={save_recording(organ)}>
        <Icon name={icons.download}/>"Save the recording"
      </button>
    </div>
    <footer>
      if organ.stars() >= 2 and organ.puzzle.tune.next() is some(next) {
        <button on.click={close()}>"Stay here"</button>
        <button class="primary" autofocus on.click={go_on_to(next)}>"Next: {next.title}"</button>
      } else {
        <button class="primary" autofocus on.click={close()}>"Back to the yard"</button>
      }
    </footer>
  </dialog.Dialog>
}

// A needle that leans left for a flat pipe and right for a sharp one, up to a semitone and a half.
view Tuner(organ: Organ, stand: Size) {
  live cents = pitch.cents_sharp(pitch.word_length(organ.pipes[stand]), organ.note(stand).length)

  <li class="tuning-{organ.tuning(stand)?.name else "none"}">
    <span>{organ.note(stand).label}</span>
    " "
    <b>{organ.pipes[stand]}</b>
    " "
    <span class="dial">
      <span class="needle" style.left="{50.0 + @cents.clamp(-150.0, 150.0) / 3.0}%"></span>
    </span>
    <span class="cents">{wording.pitch_error(@cents)}</span>
  </li>
}

fn close() {
  show.close_review()
  Window.focus("yard")
}

fn go_on_to(tune: Tune) {
  close()
  game.open_tune(tune)
}

fn save_recording(organ: Organ) {
  recording = tape.wav(synth.render(:truck(score.of(organ))))
  Files.download(
    File(
      [Uint8Array(recording)],
      "{organ.puzzle.tune.title} on exhaust pipes.wav",
      type: "audio/wav",
    )
  )
}
