import ./classics { Classic }
import ./composition { Speed }
import ./organ { Organ }
import ./puzzle { Puzzle }
import ./support/listening { pitch_at }
import ./support/samples { composed, solved }

// A tenth of a percent is under two cents.
fn is_near(measured: F64, hertz: F64) -> Bool { (measured / hertz - 1.0).abs() < 0.001 }

test "the truck sounds each pipe at its own pitch, sour or not, and an empty stand at none" {
  organ = Organ.rebuilt(Puzzle(:classic(:buns), 1), ["COW", "", "MODEL"])
  samples = render(:truck(score.of(organ)))
  expect is_near(pitch_at(samples, 800), 17_640.0 / 69.0)
  expect pitch_at(samples, 1330) == 0.0
  expect is_near(pitch_at(samples, 1760), 17_640.0 / 53.0)
}

test "a single pipe sounds at its own pitch" {
  length = each(23, 45, 89, 90, 91, 150)
  expect is_near(pitch_at(render(:toot(length)), 100), 17_640.0 / F64(length))
  expect is_near(pitch_at(render(:weld(length)), 500), 17_640.0 / F64(length))
}

test "every length sounds at its own pitch, from the shortest word, AD, to the longest, TRUSTIEST" {
  set_time_limit(120s)
  for length in 13..=187 {
    expect is_near(pitch_at(render(:toot(length)), 100), 17_640.0 / F64(length))
  }
}

test "a note sounds for as long as it's held, and not in a rest" {
  samples = render(:truck(score.of(Organ.rebuilt(Puzzle(:classic(:buns), 1), [
    "OCTAVE", "TWICE", "MIDDLE",
  ]))))

  // The first G is held from 1660 to 2140 ms, and then there's a rest until 2620. The engine
  // strikes on each step and echoes 115 ms later, so quiet is measured between those.
  expect is_near(pitch_at(samples, 1930), 196.0)
  expect loudness(samples, 2060) > 0.1 and loudness(samples, 2330) < 0.02
  expect loudness(samples, 2590) < 0.02 and loudness(samples, 2630) > 0.1

  // The last is held twice as long, from 7420 to 8380 ms.
  expect is_near(pitch_at(samples, 8170), 196.0)
  expect loudness(samples, 8300) > 0.1 and loudness(samples, 8590) < 0.02
}

fn loudness(samples: [F32], start_ms: Int) -> F32 {
  samples[start_ms * 24..(start_ms + 20) * 24].map(sample => sample.abs()).max() else 0.0
}

fn is_audible_and_unclipped(sound: Sound) -> Bool {
  peak = render(sound).map(sample => sample.abs()).max() else 0.0
  0.05 < peak < 0.95
}

test "every tune is audible, and never clips" {
  puzzle = Puzzle(:classic(each(Classic.all)), 1)
  organ = solved(puzzle)
  expect is_audible_and_unclipped(:truck(score.of(organ)))
  expect is_audible_and_unclipped(:birds(score.ideal(organ)))
}

test "the longest own tune and the quickest are audible, and never clip" {
  (typed, speed) =
    each<(Text, Speed)>(("D3 A4 Eb3{" -".repeat(61)}", :slow), ("D3 D3 A4 Eb3 ".repeat(16), :fast))
  puzzle = Puzzle(:own(composed(typed, speed: speed)), 1)
  organ = solved(puzzle)
  expect is_audible_and_unclipped(:truck(score.of(organ)))
  expect is_audible_and_unclipped(:birds(score.ideal(organ)))
}

test "every noise of the workshop is audible, and never clips" {
  expect is_audible_and_unclipped(each(:clank(5), :clank(30), :thud, :cut, :weld(11), :toot(270)))
}
