// Hearing what the page plays, and measuring its pitch.
import ../melody { Note }
import ../pitch
import ../score { Score }
import ../speaker { Speaker }
import ../synth { Sound }

// Stands in for the loudspeaker, and writes down what it was asked to play.
pub data Listener { heard: List<Text> = [] }

pub Listener is Speaker {
  fn play(edit self, sound: Sound) {
    @heard.push(match sound {
      :clank(length) => "clank {length}"
      :thud => "thud"
      :weld(length) => "weld {length}"
      :cut => "cut"
      :toot(length) => "toot {length}"
      :truck(music) => "truck {opening(music)}"
      :birds(music) => "birds {opening(music)}"
    })
  }

  fn stop_tune(edit self) { @heard.push("stop") }
}

fn opening(music: Score) -> Text {
  music.toots[..min(3, music.toots.size)].map(toot => "{toot.length else 0}").join(" ")
}

// A note's place on a piano, going only by its pipe's frequency. Middle C is 60.
pub fn piano_key(note: Note) -> Int {
  (69.0 + 12.0 * (pitch.frequency(note.length) / 440.0).log2()).round().to_int_clamped(0, 127)
}

// Measures the pitch of 0.3 s of sound, by finding the shortest delay at which it repeats itself
// and then timing twenty such periods. It knows nothing of how the sound was made.
pub fn pitch_at(samples: [F32], start_ms: Int) -> F64 {
  heard = samples[start_ms * 24..(start_ms + 300) * 24]
  likeness = List.filled_by(300, delay => likeness_at(heard, delay))
  period = first_peak(likeness) else return 0.0
  around = List.filled_by(29, i => period * 20 - 14 + i)
  24_000.0 * 20.0 / F64(around.max_by(delay => likeness_at(heard, delay)) else 1)
}

fn first_peak(likeness: [F64]) -> Int? {
  for delay in 10..likeness.size - 1 {
    is_peak = likeness[delay] >= max(likeness[delay - 1], likeness[delay + 1])
    if is_peak and likeness[delay] > 0.7 * likeness[0] { return delay }
  }

  none
}

fn likeness_at(samples: [F32], delay: Int) -> F64 {
  var total = 0.0
  for i in 0..1200 { total += F64(samples[i] * samples[i + delay]) }
  total
}
