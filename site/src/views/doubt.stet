// Why a lead or a deficit is unproven.
import ../rules/arena { Player, handle }
import ../rules/lead { min_bouts, needed_edge }
import ../rules/tally { Tally }
import ./figures { matches, score_in_matches, signed }

// `rest` is what's left of `total` without the key player.
pub fn why_unproven(player: Player, total: Tally, rest: Tally) -> Text {
  (name, left) = (handle(player), rest.played())
  part = "{name} was in {(total.played() - left).with_commas()} of the {matches(total.played())}"
  if left < min_bouts { return "{part}, and the {left} left are too few to tell." }

  edge = score_in_matches(rest, :adjusted)
  bar = signed(if total.edge(:adjusted) < 0 { -needed_edge(left) } else { needed_edge(left) })
  "{part}. Without {name}, the edge is {edge}, where {bar} would be clear."
}
