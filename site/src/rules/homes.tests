import ./arena { Bout, Stage, Update }
import ./helpers { crowd, even }
import ./scope { Run }

// Vex's results against Gale, shared out among four pairs of equals.
fn played(update: Update, stage: Stage, wins: Size, losses: Size) -> List<Rated> {
  (won, lost) = (crowd(4, :vex, :gale, 1, 0), crowd(4, :vex, :gale, 0, 1))
  (List.filled_by(wins, i => won[i % 4]) + List.filled_by(losses, i => lost[i % 4])).map(
    rated => even(Bout { ..rated.bout, update, stage })
  )
}

fn parts_of(history: [Rated]) -> List<Part> { find_homes(history, none).map(home => home.part) }

const launch = Part.run(Run.only(:launch))

test "a home has the matches inside it, and all the others outside" {
  [home] = find_homes(played(:launch, :dojo, 80, 20) + played(:finals, :dojo, 30, 30), none)
    else panic("there's one home")
  expect (home.us, home.them, home.part) == (Character.vex, Character.gale, launch)
  expect home.inside == Tally { wins: 80, losses: 20, expected: 50_000 }
  expect home.outside == Tally { wins: 30, losses: 30, expected: 30_000 }
}

test "there's no home with no matches, in a mirror, or for a counter that holds throughout" {
  expect parts_of([]).is_empty() and parts_of(crowd(8, :vex, :vex, 20, 0)).is_empty()
  expect parts_of(played(:launch, :dojo, 80, 20) + played(:finals, :spire, 80, 20)).is_empty()
}

test "it takes 40 matches outside" {
  inside = played(:launch, :dojo, 90, 10)
  expect parts_of(inside + played(:finals, :dojo, 20, 20)) == [launch]
  expect parts_of(inside + played(:finals, :dojo, 19, 20)).is_empty()
}

test "the edge outside has to be under +5" {
  inside = played(:launch, :dojo, 90, 10)
  expect parts_of(inside + played(:finals, :dojo, 549, 451)) == [launch]
  expect parts_of(inside + played(:finals, :dojo, 550, 450)).is_empty()
}

test "a gap that's exactly at its bar is enough" {
  // With 200 matches on each side, the bar is 12.5.
  outside = played(:finals, :dojo, 100, 100)
  expect parts_of(played(:launch, :dojo, 125, 75) + outside) == [launch]
  expect parts_of(played(:launch, :dojo, 124, 76) + outside).is_empty()
}

test "a tie goes to the earliest run and then the shortest, ahead of a stage" {
  // 2.0 has no matches, so 1.1, 1.1 to 2.0 and the Spire all have the same ones.
  outside = played(:launch, :dojo, 50, 50) + played(:finals, :dojo, 50, 50)
  expect parts_of(played(:hotfix, :spire, 80, 20) + outside) == [Part.run(Run.only(:hotfix))]
  expect parts_of(played(:overhaul, :spire, 80, 20) + outside)
    == [Part.run(Run { first: :hotfix, last: :overhaul })]
}

test "the benched player's matches are left out, which can leave too few players" {
  history = played(:launch, :dojo, 80, 20) + played(:finals, :dojo, 50, 50)
  expect find_homes(history, 5).size == 1 and find_homes(history, 0).is_empty()
}
