// Takes one player's matches out of the whole page. The bench only has room for one.
import icons { Icon }
import ../rules/arena { Player, handle }
import ../rules/scope { Scope }

pub view BenchButton(player: Player, scope: Scope, on.narrow: Scope) {
  <button class="bench small" on.click={on.narrow(Scope { ..scope, benched: player })}>
    <Icon name={icons.user_minus}/>
    if scope.benched is none { "Bench {handle(player)}" } else { "Bench {handle(player)} instead" }
  </button>
}
