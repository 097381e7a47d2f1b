// How numbers are written. Rates and edges arrive in tenths of a percent.
import ../rules/ratings { even_chance }
import ../rules/tally { Lens, Tally }

pub fn points(tenths: Int) -> Text { "{tenths.abs() / 10}.{tenths.abs() % 10}" }

pub fn percent(tenths: Int) -> Text { "{points(tenths)}%" }

pub fn share(part: Int, all: Int) -> Text {
  percent(if all == 0 { 0 } else { (2000 * part + all) / (2 * all) })
}

pub fn signed(tenths: Int) -> Text {
  sign = if tenths > 0 { "+" } else if tenths < 0 { "−" } else { "" }
  "{sign}{points(tenths)}"
}

// An edge over a coin toss is shown as a win rate, and one over the ratings as it is.
pub fn figure(edge: Int, lens: Lens) -> Text {
  if lens == :raw { percent(even_chance + edge) } else { signed(edge) }
}

pub fn tick_label(edge: Int, lens: Lens) -> Text { figure(edge, lens).replace(".0", "") }

pub fn score(total: Tally, lens: Lens) -> Text { figure(total.edge(lens), lens) }

pub fn matches(count: Int) -> Text {
  if count == 1 { "1 match" } else { "{count.with_commas()} matches" }
}

expect [signed(142), signed(-5), signed(0), percent(1000)] == ["+14.2", "−0.5", "0.0", "100.0%"]
expect [matches(1), matches(32_000)] == ["1 match", "32,000 matches"]
expect [share(1, 3), share(2, 3), share(0, 0)] == ["33.3%", "66.7%", "0.0%"]
