// One pairing's matches, picked out once so that judging it in many parts stays quick.
import ./arena { Character, Player }
import ./matchup { others, players_of }
import ./ratings { Rated }
import ./tally { results_of }
import ./verdict { is_counter_in }

pub fn meetings(history: [Rated], us: Character, them: Character) -> List<Rated> {
  claim result == between(history, us, them)

  history.filter(rated => rated.bout.is_win(us, them) or rated.bout.is_win(them, us))
}

pub spec fn between(history: [Rated], us: Character, them: Character) -> [Rated] {
  history.filter(rated => rated.bout.is_win(us, them) or rated.bout.is_win(them, us))
}

// However the matches are then narrowed, leaving out the other pairings has changed nothing.
pub proof fn meetings_suffice(
  history: [Rated],
  is_chosen: fn(Rated) -> Bool,
  us: Character,
  them: Character,
) {
  spec few = between(history, us, them).filter(is_chosen)
  spec all = history.filter(is_chosen)
  claim results_of(few, us, them) == results_of(all, us, them)
  claim is_counter_in(few, us, them) == is_counter_in(all, us, them)

  narrows_either_way(history, is_chosen, us, them)
  same_verdict(all, us, them)
}

proof fn narrows_either_way(
  history: [Rated],
  is_chosen: fn(Rated) -> Bool,
  us: Character,
  them: Character,
) {
  claim identical(
    between(history, us, them).filter(is_chosen),
    between(history.filter(is_chosen), us, them),
  )

  if history.size > 0 {
    narrows_either_way(history[..history.size - 1], is_chosen, us, them)
  }
}

proof fn same_verdict(history: [Rated], us: Character, them: Character) {
  spec met = between(history, us, them)
  claim results_of(met, us, them) == results_of(history, us, them)
  claim is_counter_in(met, us, them) == is_counter_in(history, us, them)

  prove every player: Player {
    results_of(others(met, player), us, them) == results_of(others(history, player), us, them)
      and met.count(it => it.bout.fields(player, us, them))
        == history.count(it => it.bout.fields(player, us, them))
      and met.count(it => it.bout.fields(player, them, us))
        == history.count(it => it.bout.fields(player, them, us))
  } by {
    same_counts(history, us, them, player)
  }

  prove players_of(met, us, them) == players_of(history, us, them)
  prove players_of(met, them, us) == players_of(history, them, us)
}

proof fn same_counts(history: [Rated], us: Character, them: Character, player: Player) {
  spec met = between(history, us, them)
  claim results_of(met, us, them) == results_of(history, us, them)
  claim results_of(others(met, player), us, them) == results_of(others(history, player), us, them)
  claim met.count(it => it.bout.fields(player, us, them))
    == history.count(it => it.bout.fields(player, us, them))
  claim met.count(it => it.bout.fields(player, them, us))
    == history.count(it => it.bout.fields(player, them, us))

  if history.size > 0 { same_counts(history[..history.size - 1], us, them, player) }
}
