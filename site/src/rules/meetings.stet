// One pairing's matches, picked out once so that judging it in many parts stays quick.
import ./arena { Character }
import ./ratings { Rated }

pub fn meetings(history: [Rated], us: Character, them: Character) -> List<Rated> {
  history.filter(rated => rated.bout.is_win(us, them) or rated.bout.is_win(them, us))
}
