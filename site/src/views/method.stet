// How to read the page, and what it can't tell you.
import ../rules/lead { min_bouts, min_bouts_left, min_edge }
import ../rules/verdict { min_players }

pub view Method() {
  <footer class="method note">
    <div>
      <h3>"What's an edge?"</h3>
      <p>
        "Before each match, the two players' Elo ratings give each a chance of winning. An edge of +10 "
        "means ten more wins in 100 matches than those chances add up to. Filters and the bench choose "
        "which matches are counted, and never change a prediction."
      </p>
    </div>
    <div>
      <h3>"What's a counter?"</h3>
      <p>
        "It takes {min_bouts} matches, {min_players} players on each side, and an edge of +{min_edge / 10}, "
        "or more where luck could do that much. Without any one player, half of the edge has to be left in "
        "{min_bouts_left} matches or more, unless what's left is a clear edge by itself. "
        "And it has to be clear by itself without each key player, who is anyone in a third or more of the "
        "matches. A lead that lacks only that is unproven."
      </p>
    </div>
    <div>
      <h3>"What's a home?"</h3>
      <p>
        "It's one run of updates, stage or skill band in which a pairing is a real counter, while its other "
        "matches, {min_bouts} or more, have an edge under +{min_edge / 10}. The gap between the two edges has to be "
        "more than luck would usually give, and of several such parts, the home is the one that stands out most. "
        "A counter with no home may still not hold everywhere. Drag the handles over the updates to choose a run."
      </p>
    </div>
    <div>
      <h3>"What can't it see?"</h3>
      <p>
        "If someone only ever plays one character, their rating soaks up that character's strength, so "
        "the best check is how it does in other hands. And with this many pairings and filters, luck will "
        "now and then pass for a counter, and make or hide a home."
      </p>
    </div>
  </footer>
}
