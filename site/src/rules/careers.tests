import ./helpers { beat }

test "an update's ladder is the one that its last match left" {
  history = [beat(0, :vex, 1, :gale), Bout { ..beat(1, :gale, 0, :vex), update: :hotfix }]
  taken = snapshots(history)

  // The first win moves 48 × 0.5 points, and the upset moves 48 × 0.569 back.
  expect ladder_at_end(taken, :launch).rating(0) == 1_524_000
  expect ladder_at_end(taken, :hotfix).rating(0) == 1_496_688
  expect ladder_at_end(taken, none).rating(0) == 1_496_688
}
