// Makes every sound on the page, sample by sample.
import ./pitch { frequency }
import ./score { Score }
import ./tape { Noise, Tape, decay, sine }

// A case that holds a number has the length of its piece or pipe.
pub type Sound = clank(Int) | thud | weld(Int) | cut | toot(Int) | truck(Score) | birds(Score)

pub fn render(sound: Sound) -> List<F32> {
  var tape = Tape(duration_ms(sound))
  match sound {
    :clank(length) => clank(edit tape, length)
    :thud => thump(edit tape, 0, 0.35)
    :weld(length) => {
      crackle(edit tape)
      pipe(edit tape, 340, 520, length)
    }
    :cut => grind(edit tape)
    :toot(length) => pipe(edit tape, 0, 520, length)
    :truck(score) => truck(edit tape, score)
    :birds(score) => birds(edit tape, score)
  }

  tape.echo(115, 0.14)
  tape.finished()
}

fn duration_ms(sound: Sound) -> Int {
  match sound {
    :clank(_) | :thud | :cut => 500
    :weld(_) | :toot(_) => 1200
    :truck(score) | :birds(score) => score.duration_ms
  }
}

// Each note stops a little early, so that a repeated one is heard twice.
const breath_ms = 35

fn truck(edit tape: Tape, score: Score) {
  first_note_ms = score.toots.first()?.start_ms else 0
  for start_ms in 0..first_note_ms - 100 by 85 { thump(edit tape, start_ms, 0.3) }
  for start_ms in first_note_ms..score.duration_ms - 300 by score.step_ms {
    thump(edit tape, start_ms, 0.16)
  }

  for toot in score.toots {
    match toot.length {
      some(length) => pipe(edit tape, toot.start_ms, toot.duration_ms - breath_ms, length)
      none => wheeze(edit tape, toot.start_ms, toot.duration_ms - breath_ms)
    }
  }
}

// The birds whistle two octaves above the pipes.
fn birds(edit tape: Tape, score: Score) {
  for toot in score.toots {
    hertz = 4.0 * frequency(toot.length else continue)
    tape.mix(toot.start_ms, toot.duration_ms - breath_ms, time => {
      warble = 0.00012 * sine(6.0, time)
      0.2 * min(1.0, time / 0.025) * (0.5 + 0.5 * decay(time, 0.2)) * sine(hertz, time + warble)
    })
  }
}

// A pipe has no vibrato and no slide, so that what's heard is exactly its own pitch. The engine
// only makes its loudness flutter.
fn pipe(edit tape: Tape, start_ms: Int, sounding_ms: Int, length: Int) {
  hertz = frequency(length)
  cycle = horn_cycle(hertz)
  var breath = Noise(0.35)
  tape.mix(start_ms, sounding_ms, time => {
    buzz = level_at(cycle, hertz * time) * min(1.0, time / 0.04)
    flutter = 1.0 + 0.1 * sine(21.0, time)
    0.15 * flutter * (sine(hertz, time) + buzz) + (0.02 + 0.25 * decay(time, 0.03)) * breath.next()
  })
}

const cycle_size = 512

// One cycle of a horn's overtones, which are strongest near 1,000 Hz.
fn horn_cycle(hertz: F64) -> List<F64> {
  var cycle = List.filled(cycle_size + 1, 0.0)
  for harmonic in 2..=14 {
    overtone = hertz * F64(harmonic)
    if overtone >= tape.nyquist { break }
    strength = (0.6 + decay(((overtone - 1000.0) / 600.0).pow(2.0), 1.0)) / F64(harmonic)
    for i, edit level in cycle {
      level += strength * sine(F64(harmonic), F64(i) / F64(cycle_size))
    }
  }

  cycle
}

fn level_at(cycle: [F64], cycles: F64) -> F64 {
  position = (cycles - cycles.floor()) * F64(cycle_size)
  i = position.floor().to_int_clamped(0, cycle_size - 1)
  cycle[i] + (position - F64(i)) * (cycle[i + 1] - cycle[i])
}

// Exhaust escaping from a stand that has no pipe.
fn wheeze(edit tape: Tape, start_ms: Int, sounding_ms: Int) {
  var air = Noise(0.25)
  tape.mix(
    start_ms,
    sounding_ms,
    time => 0.4 * decay(time, 0.18) * (1.0 + 0.5 * sine(21.0, time)) * air.next(),
  )
}

// One stroke of the engine.
fn thump(edit tape: Tape, start_ms: Int, loudness: F64) {
  var rumble = Noise(0.06)
  tape.mix(
    start_ms,
    130,
    time => loudness * decay(time, 0.035) * (sine(70.0, time) + 4.0 * rumble.next()),
  )
}

// A struck tube's overtones aren't whole multiples of its lowest one.
fn clank(edit tape: Tape, length: Int) {
  hertz = frequency(length) / 2.0
  for ratio in [1.0, 2.76, 5.4] {
    tape.mix(
      0,
      300,
      time => 0.11 / ratio.sqrt() * decay(time, 0.08 / ratio.sqrt()) * sine(hertz * ratio, time),
    )
  }
}

fn crackle(edit tape: Tape) {
  var hiss = Noise(0.9), sputter = Noise(0.02)
  tape.mix(
    0,
    320,
    time => hiss.next() * (0.04 + 1.2 * sputter.next().abs()) * (1.0 + 0.5 * sine(100.0, time)),
  )
}

fn grind(edit tape: Tape) {
  var grit = Noise(0.7)
  tape.mix(0, 260, time => 0.12 * grit.next() + 0.04 * sine(2600.0 - 2000.0 * time, time))
}
