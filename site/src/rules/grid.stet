// Every character against every other.
import ./arena { Character, cast_size }
import ./circles { Counters }
import ./ratings { Rated }
import ./tally { Results, Tally, edges_cancel, tally }
import ./verdict { Ruling, Verdict, has_evidence, is_counter_in }

pub type Grid { rows: List<List<Ruling>> }
  where rows.size == cast_size and rows.all(row => row.size == cast_size)
  claim every us: Character {
    every them: Character {
      @at(us, them).matchup.us == us and @at(us, them).matchup.them == them
    }
  }
  // One character's wins against another are the other's losses.
  claim every us: Character {
    every them: Character { @results(us, them) == @results(them, us).flipped() }
  }

pub spec fn Grid.results(self, us: Character, them: Character) -> Results {
  @at(us, them).matchup.total.results()
}

pub fn Grid.at(self, us: Character, them: Character) -> read Ruling { @rows[Int(us)][Int(them)] }

pub fn Grid.total(self, us: Character, them: Character) -> Tally { @at(us, them).matchup.total }

pub fn Grid.is_counter(self, us: Character, them: Character) -> Bool {
  @at(us, them).verdict == :counter
}

pub spec fn Grid.is_from(self, history: [Rated]) -> Bool {
  every us: Character {
    every them: Character { @at(us, them).matchup.is_from(history) }
  }
}

pub fn Grid.new(history: [Rated]) -> Grid {
  claim every us: Character {
    every them: Character { result.total(us, them) == tally(history, us, them) }
  }

  claim result.is_from(history)
  claim every us: Character {
    every them: Character {
      result.is_counter(us, them) == is_counter_in(history, us, them)
    }
  }

  claim every us: Character {
    every them: Character {
      if result.is_counter(us, them) { has_evidence(history, us, them) }
    }
  }

  claim every us: Character {
    every them: Character {
      not (result.is_counter(us, them) and result.is_counter(them, us))
    }
  }

  Grid { rows: Character.all.map(us => Character.all.map(them => Ruling(history, us, them))) }
}

pub fn Grid.counters(self) -> Counters {
  claim every us: Character {
    every them: Character { result.has((us, them)) == @is_counter(us, them) }
  }

  claim every pair: (Character, Character) { result.count(it => it == pair) <= 1 }

  pairings().filter(((us, them)) => @is_counter(us, them))
}

// Every ordered pair of characters, mirrors included.
pub fn pairings() -> List<(Character, Character)> {
  claim every pair: (Character, Character) { result.has(pair) }
  claim every pair: (Character, Character) { result.count(it => it == pair) == 1 }

  Character.all.flat_map(us => Character.all.map(them => (us, them)))
}

// A pairing from the side that has something to show for it, or else as it was asked for.
pub fn Grid.leading_side(self, us: Character, them: Character) -> read Ruling {
  claim result == @at(us, them) or result == @at(them, us)

  // A real counter never opens from its victim's side.
  claim if @is_counter(us, them) or @is_counter(them, us) { result.verdict == :counter }

  // An unproven lead opens from the side that leads, too.
  claim if @at(us, them).verdict is :unproven(_) { result == @at(us, them) }
  claim if @at(them, us).verdict is :unproven(_) { result == @at(them, us) }

  proof edges_cancel(@results(us, them), :adjusted)
  is_reversed = weight(@at(them, us).verdict) > weight(@at(us, them).verdict)
  if is_reversed { @at(them, us) } else { @at(us, them) }
}

fn weight(verdict: Verdict) -> Int {
  match verdict {
    :counter | :unproven(_) | :one_player(_) | :too_few_players => 2
    :just_skill => 1
    :mirror | :too_few_matches | :no_edge => 0
  }
}
