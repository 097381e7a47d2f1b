import ../rules/helpers { crowd }
import ../rules/ratings { rate }
import ./season { play_season }

test "nothing is found in a season with no matches" {
  expect not answers.any(answer => answer.is_found([]))
}

test "the analysis finds everything in each of the first ten seasons" {
  for number in 1..=10 {
    history = rate(play_season(number))
    expect answers.all(answer => answer.is_found(history))
  }
}

test "a circle isn't found until all of its counters are" {
  triangle = answers.first_where(it => it.title == "The triangle") else panic("it was planted")
  two = crowd(4, :brakka, :vex, 9, 1) + crowd(4, :vex, :thorn, 9, 1)
  expect not triangle.is_found(two)
  expect triangle.is_found(two + crowd(4, :thorn, :brakka, 9, 1))
}
