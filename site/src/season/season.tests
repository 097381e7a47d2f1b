// The rules see only the results, so these check that they rediscover what was planted.
import ../rules/circles { find_circles }
import ../rules/grid { Grid }
import ../rules/ratings { rate }
import ../rules/scope { Run, Scope }

test "a season's number decides its matches" {
  expect play_season(1) == play_season(1) and play_season(1) != play_season(2)
  expect play_season(1).size == 32_000
}

test "the planted circles are found, and the planted mirages aren't believed" {
  for number in 1..=3 {
    history = rate(play_season(number))
    grid = Grid(history)
    expect find_circles(grid.counters()).has([:brakka, :vex, :thorn])
    expect grid.at(:mochi, :marina).verdict == :one_player(specialist)
    expect grid.at(:vex, :gale).verdict == :one_player(victim)
    for them in Character.all.filter(it => it != :sovereign) {
      expect grid.at(:sovereign, them).verdict == :just_skill
    }

    second_circle: List<Character> = [:thorn, :gale, :marina, :cinder]
    for update in Update.all {
      circles = find_circles(Grid(Scope { run: Run.only(update) }.select(history)).counters())
      expect circles.has(second_circle) == (update is :overhaul | :finals)
    }
  }
}
