import ../rules/ratings { rate }
import ./season { play_season }

test "nothing is found in a season with no matches" {
  expect not answers.any(answer => answer.is_found([]))
}

test "the analysis finds everything in each of the first ten seasons" {
  for number in 1..=10 {
    history = rate(play_season(number))
    expect answers.all(answer => answer.is_found(history))
  }
}
