expect [40, 100, 400, 625, 10_000].map(needed_edge) == [198, 125, 63, 50, 50]

test "exactly half of an edge is enough to keep" {
  total = Tally { wins: 70, losses: 30, expected: 50_000 }
  rest = Tally { wins: 30, losses: 20, expected: 25_000 }
  expect survives(total, rest, :adjusted)
  expect not survives(total, Tally { ..rest, expected: 25_050 }, :adjusted)
}

test "a lead is put down to skill if under half of it is left" {
  total = Tally { wins: 70, losses: 30, expected: 60_000 }
  expect not leads_by_skill(total)
  expect leads_by_skill(Tally { ..total, expected: 60_100 })
}
