// The tune, written out as birds on telephone wires. There's a wire for each note.
import ./melody { Note }
import ./pitch { Tuning }
import ./score { Score }
import ./show

const left = 84.0
const right = 770.0
const top = 26.0

fn wire_height(stand: Int, stand_count: Int, room: F64) -> F64 {
  gap = min(32.0, room / F64(max(1, stand_count - 1)))
  top + room / 2.0 + (F64(stand_count - 1) / 2.0 - F64(stand)) * gap
}

// A wire is a parabola, which hangs lowest halfway between the poles at 50 and 790.
fn sag(x: F64) -> F64 { 10.0 * (1.0 - ((x - 420.0) / 370.0).pow(2.0)) }

// `tunings` says how each note's pipe sounds, and `room` is the height that the wires may take.
pub view Wires(notes: [Note], tunings: [Tuning?], music: Score, room: F64 = 116.0) {
  live count = notes.size

  <path class="poles" d="M50 8 V575 M790 8 V575 M-690 8 V575 M1530 8 V575"/>
  for stand, note in notes key stand {
    y = wire_height(stand, @count, room)
    <path
      class="wire"
      d="M-1430 {y} q370 20 740 0 q370 20 740 0 q370 20 740 0 q370 20 740 0 q370 20 740 0"
    />
    <text class="name" x="41" y={y - 2.5}>{note.label}</text>
  }
  for beat, toot in music.toots key beat {
    x = perch(music, toot.start_ms)
    <g
      class="bird tuning-{tunings[toot.stand]?.name else "none"}"
      class.singing={show.is_playing(beat)}
      data-note={notes[toot.stand].label}
      transform="translate({x} {wire_height(toot.stand, @count, room) + sag(x)}) scale({if music.toots.size > 30 { 0.9 } else { 1.2 }})"
    >
      <Bird/>
    </g>
  }
}

// The birds are spread along the wires in time with the tune.
fn perch(music: Score, start_ms: Int) -> F64 {
  first = music.toots.first()?.start_ms else 0
  last = music.toots.last()?.start_ms else 0
  if first == last { return left }
  left + (right - left) * F64(start_ms - first) / F64(last - first)
}

view Bird() {
  <g class="pose">
    <path class="legs" d="M-1 0 v-3 M2 0 v-3"/>
    <path class="beak" d="M7 -14 l5 1.6 -5 1.6Z"/>
    <path
      class="feathers"
      d="M-11 -8 l7 -1 q3 -1 3 -4 a4.3 4.3 0 0 1 8.6 0 q0 11 -8 10.5 q-5 0 -10.6 -5.5Z"
    />
    <circle class="eye" cx="4.4" cy="-13.4" r="1"/>
  </g>
}
