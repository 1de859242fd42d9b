import ./puzzle { Puzzle }

test "the score has the pipes as they are, and the ideal has them as they should be" {
  organ = Organ.rebuilt(Puzzle(:buns, 1), ["COW", "", "MODEL"])
  expect of(organ).toots[..4].map(toot => (toot.length, toot.start_ms, toot.duration_ms))
    == [(69, 700, 480), (none, 1180, 480), (53, 1660, 480), (69, 2620, 480)]
  expect of(organ).duration_ms == 700 + 32 * 240 + 500
  expect ideal(organ).toots[..3].map(toot => toot.length else 0) == [71, 80, 90]
}
