import ./helpers { pitch_at }
import ./organ { Organ }
import ./puzzle { Puzzle }
import ./tunes { Tune }

// A tenth of a percent is under two cents.
fn is_near(measured: F64, hertz: F64) -> Bool { (measured / hertz - 1.0).abs() < 0.001 }

test "the truck sounds each pipe at its own pitch, sour or not, and an empty stand at none" {
  organ = Organ.rebuilt(Puzzle(:buns, 1), ["COW", "", "MODEL"])
  samples = render(:truck(score.of(organ)))
  expect is_near(pitch_at(samples, 800), 17_640.0 / 69.0)
  expect pitch_at(samples, 1330) == 0.0
  expect is_near(pitch_at(samples, 1760), 17_640.0 / 53.0)
}

test "a single pipe sounds at its own pitch" {
  length = each(23, 45, 89, 90, 91, 150)
  expect is_near(pitch_at(render(:toot(length)), 100), 17_640.0 / F64(length))
  expect is_near(pitch_at(render(:weld(length)), 500), 17_640.0 / F64(length))
}

fn is_audible_and_unclipped(sound: Sound) -> Bool {
  peak = render(sound).map(sample => sample.abs()).max() else 0.0
  0.05 < peak < 0.95
}

test "every tune is audible, and never clips" {
  puzzle = Puzzle(each(Tune.all), 1)
  organ = Organ.rebuilt(puzzle, puzzle.answer)
  expect is_audible_and_unclipped(:truck(score.of(organ)))
  expect is_audible_and_unclipped(:birds(score.ideal(organ)))
}

test "so is every noise of the workshop" {
  expect is_audible_and_unclipped(each(:clank(5), :clank(30), :thud, :cut, :weld(11), :toot(270)))
}
