test "rock, paper, scissors is found once" {
  counters: Counters = [(:thorn, :brakka), (:vex, :thorn), (:brakka, :vex), (:vex, :mochi)]
  expect find_circles(counters) == [[:brakka, :vex, :thorn]]
}

test "a pecking order has no circle" {
  expect find_circles([(:brakka, :vex), (:vex, :thorn), (:brakka, :thorn)]).is_empty()
  expect find_circles([]).is_empty()
}

test "circles that share counters are all found, shortest first" {
  counters: Counters = [
    (:brakka, :vex), (:vex, :thorn), (:thorn, :gale), (:gale, :brakka), (:vex, :gale),
  ]
  expect find_circles(counters) == [[:brakka, :vex, :gale], [:brakka, :vex, :thorn, :gale]]
}

test "a circle can take in the whole cast" {
  cast = Character.all
  counters = List.filled_by(cast_size, i => (cast[i], cast[(i + 1) % cast_size]))
  expect find_circles(counters) == [cast.list()]
}

test "no circle is listed twice, and none before a shorter one" (counters: Counters) {
  circles = find_circles(counters)
  expect Set.of(circles.map(circle => arrows(circle).sorted_by(it => Int(it.0)))).size
    == circles.size
  expect circles == circles.sorted_by(circle => circle.size)
}

test "four characters who all counter each other make eight triangles and six squares" {
  four = Character.all[..4]
  counters = four.flat_map(us => four.filter(it => it != us).map(them => (us, them)))
  expect find_circles(counters).map(circle => circle.size) == List.filled(8, 3) + List.filled(6, 4)
}
