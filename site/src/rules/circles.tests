test "rock, paper, scissors is found once" {
  counters: Counters = [(:thorn, :brakka), (:vex, :thorn), (:brakka, :vex), (:vex, :mochi)]
  expect find_circles(counters) == [[:brakka, :vex, :thorn]]
}

test "a pecking order has no circle" {
  expect find_circles([(:brakka, :vex), (:vex, :thorn), (:brakka, :thorn)]).is_empty()
  expect find_circles([]).is_empty()
}

test "circles that share counters are all found, shortest first" {
  counters: Counters = [
    (:brakka, :vex), (:vex, :thorn), (:thorn, :gale), (:gale, :brakka), (:vex, :gale),
  ]
  expect find_circles(counters) == [[:brakka, :vex, :gale], [:brakka, :vex, :thorn, :gale]]
}

test "a circle can take in the whole cast" {
  cast = Character.all
  counters = List.filled_by(cast_size, i => (cast[i], cast[(i + 1) % cast_size]))
  expect find_circles(counters) == [cast.list()]
}
