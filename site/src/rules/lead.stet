// What makes a lead clear, and whom it rests on. Counters and calls both go by this.
import ./arena { Player, everyone }
import ./tally { Lens, PlayerTallies, Results, Tally }

pub const min_bouts = 40
pub const min_edge = 50

pub const min_bouts_left = 20  // This many have to be left without any one player.

// Luck seldom gives an edge of this ÷ √matches. That's two and a half standard errors of a fair
// coin, which a truly even pairing reaches about once in 160 tries.
pub const luck_bar = 1250

// The edge that it takes to stand out from luck in this many matches.
pub fn needed_edge(played: Int) -> Int {
  claim result >= min_edge

  // It's the least edge that reaches both +5 and 125 ÷ √matches. From 625 matches, that's +5.
  claim if played >= 625 { result == 50 }
  claim if played > 0 { result >= 50 and result * result * played >= 1250 * 1250 }
  claim if played > 0 {
    result == 50 or (result - 1) * (result - 1) * played < 1250 * 1250
  }

  (F64(luck_bar) / F64(max(played, 1)).sqrt()).ceil().to_int_clamped(min_edge, luck_bar)
}

pub spec fn is_ahead(total: Tally) -> Bool { 1000 * total.wins > total.expected }

// Whether there's an apparent advantage.
pub fn leads(total: Tally, lens: Lens) -> Bool {
  claim result == is_clear(total.results(), lens)
  claim if result and lens == :adjusted { is_ahead(total) }

  total.played() >= min_bouts and total.edge(lens) >= needed_edge(total.played())
}

// The lens in which a matchup's advantage shows. That's the raw one only if it shows nowhere else.
pub fn apparent_lens(total: Tally) -> Lens {
  claim (result == :raw)
    == (is_clear(total.results(), :raw) and not is_clear(total.results(), :adjusted))

  if leads(total, :raw) and not leads(total, :adjusted) { :raw } else { :adjusted }
}

// Whether an advantage is still there in the `rest` of its matches. Half of it is enough, so that a
// result which only just leads isn't blamed on whoever tips it. So is a rest that leads by itself.
fn survives(total: Tally, rest: Tally, lens: Lens) -> Bool {
  claim if is_clear(total.results(), lens) {
    result == is_kept(total.results(), rest.results(), lens)
  }

  claim if result and lens == :adjusted { is_ahead(rest) }

  keeps_half = 2 * rest.edge(lens) >= max(total.edge(lens), min_edge)
  leads(rest, lens) or (rest.played() >= min_bouts_left and keeps_half)
}

// Whether there's a lead in raw wins, most of which the ratings predicted.
pub fn leads_by_skill(total: Tally) -> Bool {
  claim result == is_mostly_skill(total.results())

  leads(total, :raw) and 2 * total.edge(:adjusted) < total.edge(:raw)
}

// Whether a lead over the ratings is left in doubt by the `rest` of its matches: the player who is
// missing from them was in a third or more, which makes a key player, and they aren't clear alone.
fn is_in_doubt(total: Tally, rest: Tally) -> Bool {
  claim result == not is_confirmed(total.results(), rest.results())

  3 * (total.played() - rest.played()) >= total.played() and not leads(rest, :adjusted)
}

// A side's results, in all and without each player, as a lead to be judged in `lens`. A deficit is
// judged as the other side's lead.
pub data Lead { total: Tally, without: PlayerTallies, lens: Lens, is_deficit: Bool = false }

fn Lead.for_leader(self, results: Tally) -> Tally {
  if @is_deficit { results.flipped() } else { results }
}

// Whether it's a clear lead, before anyone is left out.
pub fn Lead.is_apparent(self) -> Bool {
  claim result == is_clear(@results(), @lens)

  leads(@for_leader(@total), @lens)
}

// The player without whom a clear lead doesn't hold up.
pub fn Lead.linchpin(self) -> Player? {
  claim match result {
    some(player) => is_blamed(self, player)
    none => is_shared(self)
  }

  // A clear lead over the ratings that rests on nobody is still a lead, whoever is left out.
  claim if result is none and @lens == :adjusted and is_clear(@results(), :adjusted) {
    every player: Player { 1000 * @rest(player).wins > @rest(player).expected }
  }

  if not @is_apparent() { return none }
  @busiest(player => @vanishes_without(player))
}

fn Lead.vanishes_without(self, player: Player) -> Bool {
  claim if is_clear(@results(), @lens) { result == not is_kept(@results(), @rest(player), @lens) }
  claim if not result and @lens == :adjusted { 1000 * @rest(player).wins > @rest(player).expected }

  not survives(@for_leader(@total), @for_leader(@without[player]), @lens)
}

// The key player without whom a clear lead over the ratings isn't clear.
pub fn Lead.doubted_player(self) -> Player? {
  claim match result {
    some(player) => is_doubted(self, player)
    none => is_proven(self)
  }

  if @lens == :raw or not @is_apparent() { return none }
  @busiest(player => @is_in_doubt_without(player))
}

fn Lead.is_in_doubt_without(self, player: Player) -> Bool {
  claim result == not is_confirmed(@results(), @rest(player))

  is_in_doubt(@for_leader(@total), @for_leader(@without[player]))
}

// Of the players who fit, the one with the most matches, and then the first in the list of players.
fn Lead.busiest(self, fits: fn(Player) -> Bool) -> Player? {
  claim match result {
    some(player) => fits(player) and every other: Player {
      if fits(other) { outranks(self, player, other) }
    }
    none => every player: Player { not fits(player) }
  }

  everyone().filter(fits).min_by(player => (@without[player].played(), player))
}

// The spec functions below are README.md's rules 4 and 6. Their numbers are written out, so that
// lowering a bar above can't lower them with it.

pub spec fn is_clear(total: Results, lens: Lens) -> Bool {
  edge = total.edge(lens)
  total.played() >= 40 and edge >= 50 and edge * edge * total.played() >= 1250 * 1250
}

pub spec fn is_kept(total: Results, rest: Results, lens: Lens) -> Bool {
  is_clear(rest, lens) or (rest.played() >= 20 and 2 * rest.edge(lens) >= total.edge(lens))
}

// A player who was in a third or more of the matches has to leave a lead that's clear by itself.
pub spec fn is_confirmed(total: Results, rest: Results) -> Bool {
  3 * (total.played() - rest.played()) < total.played() or is_clear(rest, :adjusted)
}

pub spec fn is_mostly_skill(total: Results) -> Bool {
  is_clear(total, :raw) and 2 * total.edge(:adjusted) < total.edge(:raw)
}

// The results from the side that would lead.
pub spec fn Lead.results(self) -> Results {
  if @is_deficit { @total.results().flipped() } else { @total.results() }
}

pub spec fn Lead.rest(self, player: Player) -> Results {
  if @is_deficit { @without[player].results().flipped() } else { @without[player].results() }
}

pub spec fn rests_on(lead: Lead, player: Player) -> Bool {
  is_clear(lead.results(), lead.lens) and not is_kept(lead.results(), lead.rest(player), lead.lens)
}

pub spec fn is_shared(lead: Lead) -> Bool {
  every player: Player { not rests_on(lead, player) }
}

pub spec fn is_blamed(lead: Lead, player: Player) -> Bool {
  rests_on(lead, player) and every other: Player {
    if rests_on(lead, other) { outranks(lead, player, other) }
  }
}

pub spec fn hangs_on(lead: Lead, player: Player) -> Bool {
  lead.lens == :adjusted
    and is_clear(lead.results(), :adjusted)
    and not is_confirmed(lead.results(), lead.rest(player))
}

pub spec fn is_proven(lead: Lead) -> Bool {
  every player: Player { not hangs_on(lead, player) }
}

pub spec fn is_doubted(lead: Lead, player: Player) -> Bool {
  hangs_on(lead, player) and every other: Player {
    if hangs_on(lead, other) { outranks(lead, player, other) }
  }
}

// Whoever has the most matches leaves the fewest.
spec fn outranks(lead: Lead, player: Player, other: Player) -> Bool {
  (left, other_left) = (lead.rest(player).played(), lead.rest(other).played())
  left < other_left or (left == other_left and player <= other)
}

pub proof fn edge_is_ahead(total: Results) {
  claim if total.edge(:adjusted) > 0 { 1000 * total.wins > total.expected }
}
