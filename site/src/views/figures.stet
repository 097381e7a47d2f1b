// How numbers are written. Rates and edges arrive in tenths of a percent.
import ../rules/lead { min_bouts_left }
import ../rules/ratings { even_chance }
import ../rules/tally { Lens, Tally }

pub fn points(tenths: Int) -> Text { "{tenths.abs() / 10}.{tenths.abs() % 10}" }

pub fn percent(tenths: Int) -> Text { "{points(tenths)}%" }

pub fn share(part: Int, all: Int) -> Text {
  percent(if all == 0 { 0 } else { (2000 * part + all) / (2 * all) })
}

pub fn signed(tenths: Int) -> Text {
  sign = if tenths > 0 { "+" } else if tenths < 0 { "−" } else { "" }
  "{sign}{points(tenths)}"
}

// An edge over a coin toss is shown as a win rate, and one over the ratings as it is.
pub fn figure(edge: Int, lens: Lens) -> Text {
  if lens == :raw { percent(even_chance + edge) } else { signed(edge) }
}

pub fn tick_label(edge: Int, lens: Lens) -> Text { figure(edge, lens).replace(".0", "") }

pub fn score(total: Tally, lens: Lens) -> Text {
  if total.played() == 0 { "–" } else { figure(total.edge(lens), lens) }
}

pub fn matches(count: Int) -> Text { "{count.with_commas()} {noun(count)}" }

fn noun(count: Int) -> Str {
  if count == 1 { "match" } else { "matches" }
}

// As in "+13.3 in 866".
pub fn score_in(total: Tally, lens: Lens) -> Text { score(total, lens) + in_count(total) }

// As in "+13.3 in 866 matches".
pub fn score_in_matches(total: Tally, lens: Lens) -> Text {
  "{score_in(total, lens)} {noun(total.played())}"
}

// As in "+13.3 in 866", with the edge in bold.
pub view EdgeIn(total: Tally) {
  <strong>{score(total, :adjusted)}</strong>{in_count(total)}
}

fn in_count(total: Tally) -> Text { " in {total.played().with_commas()}" }

// Whether what's left without a player gets a figure. A handful of matches would give a wild one.
pub fn is_enough_left(rest: Tally) -> Bool { rest.played() >= min_bouts_left }

expect [signed(142), signed(-5), signed(0), percent(1000)] == ["+14.2", "−0.5", "0.0", "100.0%"]
expect [matches(1), matches(32_000)] == ["1 match", "32,000 matches"]
expect [share(1, 3), share(2, 3), share(0, 0)] == ["33.3%", "66.7%", "0.0%"]

test "a score is given with its matches" {
  total = Tally { wins: 600, losses: 400, expected: 550_000 }
  expect score_in(total, :adjusted) == "+5.0 in 1,000"
  expect score_in_matches(total, :raw) == "60.0% in 1,000 matches"
  expect score_in_matches(Tally { losses: 1, expected: 500 }, :adjusted) == "−50.0 in 1 match"
  expect score_in_matches(Tally {}, :raw) == "– in 0 matches"
}
