// What makes a lead clear, and what has to be left of it without a player.
import ./tally { Lens, Results, Tally }

pub const min_bouts = 40
pub const min_edge = 50

pub const min_bouts_left = 20  // This many have to be left without any one player.

// Luck seldom gives an edge of this ÷ √matches. That's two and a half standard errors of a fair
// coin, which a truly even pairing reaches about once in 160 tries.
pub const luck_bar = 1250

// The edge that it takes to stand out from luck in this many matches.
pub fn needed_edge(played: Int) -> Int {
  claim result >= min_edge

  // It's the least edge that reaches both +5 and 125 ÷ √matches. From 625 matches, that's +5.
  claim if played >= 625 { result == 50 }
  claim if played > 0 { result >= 50 and result * result * played >= 1250 * 1250 }
  claim if played > 0 {
    result == 50 or (result - 1) * (result - 1) * played < 1250 * 1250
  }

  (F64(luck_bar) / F64(max(played, 1)).sqrt()).ceil().to_int_clamped(min_edge, luck_bar)
}

pub spec fn is_ahead(total: Tally) -> Bool { 1000 * total.wins > total.expected }

// Whether there's an apparent advantage.
pub fn leads(total: Tally, lens: Lens) -> Bool {
  claim result == is_clear(total.results(), lens)
  claim if result and lens == :adjusted { is_ahead(total) }

  total.played() >= min_bouts and total.edge(lens) >= needed_edge(total.played())
}

// The lens in which a matchup's advantage shows. That's the raw one only if it shows nowhere else.
pub fn apparent_lens(total: Tally) -> Lens {
  claim (result == :raw)
    == (is_clear(total.results(), :raw) and not is_clear(total.results(), :adjusted))

  if leads(total, :raw) and not leads(total, :adjusted) { :raw } else { :adjusted }
}

// Whether an advantage is still there in the `rest` of its matches. Half of it is enough, so that a
// result which only just leads isn't blamed on whoever tips it. So is a rest that leads by itself.
pub fn survives(total: Tally, rest: Tally, lens: Lens) -> Bool {
  claim if is_clear(total.results(), lens) {
    result == is_kept(total.results(), rest.results(), lens)
  }

  claim if result and lens == :adjusted { is_ahead(rest) }

  keeps_half = 2 * rest.edge(lens) >= max(total.edge(lens), min_edge)
  leads(rest, lens) or (rest.played() >= min_bouts_left and keeps_half)
}

// Whether there's a lead in raw wins, most of which the ratings predicted.
pub fn leads_by_skill(total: Tally) -> Bool {
  claim result == is_mostly_skill(total.results())

  leads(total, :raw) and 2 * total.edge(:adjusted) < total.edge(:raw)
}

// Whether a lead over the ratings is left in doubt by the `rest` of its matches: the player who is
// missing from them was in a third or more, which makes a key player, and they aren't clear alone.
pub fn is_in_doubt(total: Tally, rest: Tally) -> Bool {
  claim result == not is_confirmed(total.results(), rest.results())

  3 * (total.played() - rest.played()) >= total.played() and not leads(rest, :adjusted)
}

// The spec functions below are README.md's rules. Their numbers are written out, so that lowering a
// bar above can't lower them with it.

pub spec fn is_clear(total: Results, lens: Lens) -> Bool {
  edge = total.edge(lens)
  total.played() >= 40 and edge >= 50 and edge * edge * total.played() >= 1250 * 1250
}

pub spec fn is_kept(total: Results, rest: Results, lens: Lens) -> Bool {
  is_clear(rest, lens) or (rest.played() >= 20 and 2 * rest.edge(lens) >= total.edge(lens))
}

// A player who was in a third or more of the matches has to leave a lead that's clear by itself.
pub spec fn is_confirmed(total: Results, rest: Results) -> Bool {
  3 * (total.played() - rest.played()) < total.played() or is_clear(rest, :adjusted)
}

pub spec fn is_mostly_skill(total: Results) -> Bool {
  is_clear(total, :raw) and 2 * total.edge(:adjusted) < total.edge(:raw)
}

pub proof fn edge_is_ahead(total: Results) {
  claim if total.edge(:adjusted) > 0 { 1000 * total.wins > total.expected }
}
