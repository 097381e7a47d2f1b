import ./arena { Bout }
import ./helpers { beat, even }
import ./ratings { rate }

test "the filters combine" {
  history = [
    even(Bout { ..beat(0, :vex, 1, :gale), update: :hotfix, stage: :spire }),
    even(Bout { ..beat(1, :vex, 2, :gale), update: :hotfix }),
    even(Bout { ..beat(2, :vex, 3, :gale), stage: :spire }),
  ]
  expect Scope {}.select(history).size == 3
  expect Scope { run: Run.only(:hotfix) }.select(history) == history[..2]
  expect Scope { run: Run.only(:hotfix), stage: :spire }.select(history) == history[..1]
  expect Scope { benched: 1 }.select(history) == history[2..]
  expect Scope { band: :regular }.select(history).size == 3
  expect Scope { band: :elite }.select(history).is_empty()
}

test "a run takes in both of its ends, and nothing beyond them" {
  history = Update.all.map(update => even(Bout { ..beat(0, :vex, 1, :gale), update }))
  expect Scope { run: Run { first: :hotfix, last: :overhaul } }.select(history) == history[1..3]
  expect Scope { run: Run { first: :launch, last: :finals } }.select(history) == history
}

test "a match's band is set by both players' ratings" {
  // Players 0 and 1 climb far above 1600, while 2 and 3 sink far below 1400.
  climb = [beat(0, :vex, 2, :gale), beat(1, :vex, 3, :gale)].repeat(25)
  meetings = [beat(0, :vex, 1, :gale), beat(2, :vex, 3, :gale), beat(2, :vex, 0, :gale)]
  expect rate(climb + meetings)[50..].map(band_of) == [:elite, :rookie, :regular]
}
