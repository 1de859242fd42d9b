import ./composition { Speed }
import ./puzzle { Puzzle }
import ./support/samples { composed, haircut, solved }
import ./support/sketches { Sketch }

test "the score has the pipes as they are, and the ideal has them as they should be" {
  organ = Organ.rebuilt(Puzzle(:classic(:buns), 1), ["COW", "", "MODEL"])
  expect of(organ).toots[..4].map(toot => (toot.length, toot.start_ms, toot.duration_ms))
    == [(69, 700, 480), (none, 1180, 480), (53, 1660, 480), (69, 2620, 480)]
  expect of(organ).duration_ms == 700 + 32 * 240 + 500
  expect ideal(organ).toots[..3].map(toot => toot.length else 0) == [71, 80, 90]
}

test "an own tune is played as it was written, at its speed" {
  (speed, step_ms) = each<(Speed, Int)>((:slow, 400), (:medium, 300), (:fast, 200))
  puzzle = Puzzle(:own(composed(haircut, speed: speed)), 1)
  music = of(solved(puzzle))
  expect music.toots.map(toot => toot.length else 0) == [90, 120, 120, 107, 120, 95, 90]
  expect music.toots.map(toot => toot.start_ms - 700)
    == [0, 2, 3, 4, 6, 10, 12].map(n => n * step_ms)
  expect music.toots.map(toot => toot.duration_ms) == [2, 1, 1, 2, 2, 2, 4].map(n => n * step_ms)
}

test "the birds whistle a draft just as they will once it's saved" (sketch: Sketch) {
  tune = sketch.tune()
  expect of_steps(tune.steps(), tune.step_ms()) == ideal(Organ(Puzzle(tune, 1)))
}
