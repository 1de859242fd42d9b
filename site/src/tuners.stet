// A tuner's reading for each pipe.
import ./organ { Organ }
import ./pitch
import ./wording

pub view Tuners(organ: Organ) {
  <ul class="tuners">
    for stand in organ.stands() {
      if organ.pipes[stand] != "" { <Tuner organ={organ} stand={stand}/> }
    }
  </ul>
}

// A needle that leans left for a flat pipe and right for a sharp one, up to a semitone and a half.
view Tuner(organ: Organ, stand: Size) {
  live cents = pitch.cents_sharp(pitch.word_length(organ.pipes[stand]), organ.note(stand).length)

  <li class="tuning-{organ.tuning(stand)?.name else "none"}">
    <span>{organ.note(stand).label}</span>
    " "
    <b>{organ.pipes[stand]}</b>
    " "
    <span class="dial">
      <span class="needle" style.left="{50.0 + @cents.clamp(-150.0, 150.0) / 3.0}%"></span>
    </span>
    <span class="cents">{wording.pitch_error(@cents)}</span>
  </li>
}
