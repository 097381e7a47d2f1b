// What was planted in the season, in words, and where the analysis should find each thing.
import ../rules/arena { Character, handle }
import ../rules/ratings { Rated }
import ../rules/scope { Run, Scope }
import ../rules/verdict { Ruling, Verdict }
import ./secrets { champion, specialist, victim }

// It counts as found if every one of `pairs` gets `verdict` within `scope`.
pub data Answer {
  key title: Text,
  story: Text,
  scope: Scope = Scope {},
  pairs: List<(Character, Character)>,
  verdict: Verdict = :counter,
}

pub const answers: List<Answer> = [
  Answer {
    title: "The champion",
    story: "Sovereign is perfectly ordinary. {handle(champion)} is the best player by far, and picks nothing else.",
    pairs: Character.all[1..].map(them => (Character.sovereign, them)),
    verdict: :just_skill,
  },
  Answer {
    title: "The specialist",
    story: "Mochi has nothing on Marina, but {handle(specialist)} has drilled that matchup to perfection.",
    pairs: [(:mochi, :marina)],
    verdict: :one_player(specialist),
  },
  Answer {
    title: "The mental block",
    story: "Vex has nothing on Gale, but the keenest Gale, {handle(victim)}, falls apart against it.",
    pairs: [(:vex, :gale)],
    verdict: :one_player(victim),
  },
  Answer {
    title: "The triangle",
    story: "All season, Brakka beats Vex, Vex beats Thorn and Thorn beats Brakka.",
    pairs: [(:brakka, :vex), (:vex, :thorn), (:thorn, :brakka)],
  },
  Answer {
    title: "The launch bug",
    story: "Cinder had an endless combo on Brakka, until update 1.1 took it away.",
    scope: Scope { run: Run.only(:launch) },
    pairs: [(:cinder, :brakka)],
  },
  Answer {
    title: "The overhaul",
    story: "Gale always beat Marina, and Marina beat Cinder. Update 2.0 closed the circle through Thorn.",
    scope: Scope { run: Run.only(:overhaul) },
    pairs: [(:cinder, :thorn), (:thorn, :gale), (:gale, :marina), (:marina, :cinder)],
  },
  Answer {
    title: "The long drop",
    story: "Gale blows Brakka off the Spire, and has no edge on any other stage.",
    scope: Scope { stage: :spire },
    pairs: [(:gale, :brakka)],
  },
  Answer {
    title: "Home water",
    story: "Marina beats Vex, but only at the Harbor.",
    scope: Scope { stage: :harbor },
    pairs: [(:marina, :vex)],
  },
  Answer {
    title: "The rookie trap",
    story: "Mochi rolls over Cinder, until players learn to block.",
    scope: Scope { band: :rookie },
    pairs: [(:mochi, :cinder)],
  },
]

pub fn Answer.is_found(self, history: [Rated]) -> Bool {
  chosen = @scope.select(history)
  @pairs.all(((us, them)) => Ruling(chosen, us, them).verdict == @verdict)
}
