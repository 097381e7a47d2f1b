// The rules see only the results, so these check that they rediscover what was planted.
import ../model { can_be_home, edge, pairing, seats, splits, verdict }
import ../rules/circles { find_circles }
import ../rules/grid { Grid }
import ../rules/homes { find_homes, home_of }
import ../rules/ratings { rate }
import ../rules/scope { Run, Scope }

test "a season's number decides its matches" {
  expect play_season(1) == play_season(1) and play_season(1) != play_season(2)
  expect play_season(1).size == 32_000
}

test "the planted circles are found, and the planted mirages aren't believed" {
  for number in 1..=3 {
    history = rate(play_season(number))
    grid = Grid(history)
    expect find_circles(grid.counters()).has([:brakka, :vex, :thorn])
    expect grid.at(:mochi, :marina).verdict == :one_player(specialist)
    expect grid.at(:vex, :gale).verdict == :one_player(victim)
    for them in Character.all.filter(it => it != :sovereign) {
      expect grid.at(:sovereign, them).verdict == :just_skill
    }

    second_circle: List<Character> = [:thorn, :gale, :marina, :cinder]
    for update in Update.all {
      circles = find_circles(Grid(Scope { run: Run.only(update) }.select(history)).counters())
      expect circles.has(second_circle) == (update is :overhaul | :finals)
    }
  }
}

test "of the parts that qualify, the home is the one with the largest multiple of its bar" {
  expect splits(pairing(seats(), :thorn, :gale)).filter(can_be_home).map(it => it.name)
    == ["1.1 to 2.1", "2.0", "2.0 to 2.1", "2.1", "Rookie"]
  home = home_of(find_homes(rate(play_season(1)), none), :thorn, :gale)
  expect home?.part.label() == "2.0 to 2.1"
}

test "a part that falls short in any one way isn't a home" {
  (number, us, them, name, stamp, inside, outside) = each(
    (1, Character.mochi, Character.marina, "Elite", "One player", "+28.3", "+3.9"),
    (32, Character.mochi, Character.marina, "Elite", "Unproven", "+31.0", "+3.0"),
    (27, Character.marina, Character.cinder, "1.1 to 2.1", "Real counter", "+16.3", "+5.7"),
    (19, Character.brakka, Character.marina, "2.0 to 2.1", "Real counter", "+6.3", "−0.9"),
  )
  part = splits(pairing(seats(season: number), us, them)).first_where(it => it.name == name)
    else panic("it's a part")
  expect verdict(part.inside) == stamp
  expect edge(part.inside) == inside and edge(part.outside) == outside
  expect home_of(find_homes(rate(play_season(number)), none), us, them) is none
}
