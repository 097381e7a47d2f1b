# Strong Character or Strong Player

The commentators say that Sovereign is unbeatable. It wins 82% of its matches, but nearly all of
those are the champion's, and without that one player it wins half.

This page makes up a season of 32,000 one-on-one matches, rates its 48 players, and sets each
pairing's wins against what the ratings predicted. What's left over is the character's *edge*: +10
means ten more wins in 100 matches than predicted. It all runs in the browser, with no server.

It's written in Stet, whose pages are experimental and have mostly been tried in Chromium.

    stet run --watch    # serves it at http://127.0.0.1:8080
    stet test           # runs the tests, some of which need Chromium
    stet prove          # proves the claims
    stet release        # writes the site to site/dist, to be served at the top of a site

## Using it

- **Check a character** in "The commentators say" to get its call and, under that, what to pick
  against it. Choose that line to open its evidence.
- **Click an update, a stage or a skill band** to redraw the page for just those matches.
- **Choose a run of updates,** such as 2.0 to 2.1, by moving the two handles above the updates with
  a mouse, a finger or the arrow keys. A finger's drag chooses the same run as a mouse's. The ladder
  then has the ratings from the end of the run.
- **Switch the grid** between raw wins and wins with skill removed. Click a cell, or move with the
  arrow keys, to see its evidence. An arrow with Alt, Ctrl or Meta is left to the browser.
- **When and where** lists the counters that hold in only a part of the season. Choose one to set
  the filters to just that part, or click a bar in the evidence to change just one filter.
- **Pick a circle** of counters to light it up.
- **Bench a player** to take their matches out of the figures, and watch what vanishes. The bench
  holds one player, and changes neither the ratings nor the answer key.
- **The answer key** lists what was planted in the season, and whether the page found it. Replay
  the season to try other luck.
- **On a phone,** upright or sideways, the filters scroll away with the page. A line that says
  what's chosen stays on screen, and leads back to them. That's in any window up to 640 pixels wide,
  and on a touch screen up to 480 high.

The filters, the bench, the season and the chosen matchup are in the address, so a link shares them.
A run is written `?update=overhaul&through=finals`. A `through` is ignored unless it's after `update`.

## The rules that it keeps

1. **A match is predicted only from ratings held before it.** Ratings are Elo's. They start at 1500
   and move by up to 48 points in a player's first 30 matches, and up to 12 after that. Filters and
   the bench choose which matches are counted, and never change a prediction.
2. **One character's wins against another are the other's losses.** So a match has one skill band,
   set by the average of both players' ratings before it: Rookie is under 1400, Elite is 1600 and
   up, and Regular is between.
3. **Mirror matches favor nobody.** One counts as a win and a loss, and as two picks. A character's
   overall record leaves them out.
4. **A counter needs enough matches from several different players.** That's a clear lead over the
   ratings, which holds up without any one player and is clear without each key player, and 4
   different players on each side. One match makes someone one of the 4.
   - A lead is *clear* if it has 40 matches, and is at least +5 and at least 125 ÷ √matches, which
     luck seldom reaches. A lead in raw wins is measured from 50%, and one over the ratings is the
     edge. Rates are rounded to a tenth first.
   - It *holds up* without a player, whichever side they were on, if half of it is left in 20 or
     more matches, or if what's left is clear by itself.
   - A *key player* is on one side or the other in a third or more of the matches being judged.
   - It's *unproven* if all that it lacks is to be clear without a key player. That player is named,
     and of several, it's the one with the most matches, with ties as in rule 6. An unproven pairing
     isn't a counter, so it has no arrow and is in no circle.
   - It's *just skill* if it's clear only in raw wins, and the edge is under half of it.
5. **An advantage vanishes if it's clear, and doesn't hold up without some player.** A pairing with
   a clear lead over the ratings is judged on that lead alone, and any other on its raw wins. So a
   real counter is never listed as gone, and nor is an unproven one. In season 1, Gale's 58.6%
   against Brakka falls to 53.1% without Zugzwang, but it isn't listed, since its lead over the
   ratings holds up. A lead with under 20 matches left stays in the list, and reads "too few left".
   The evidence says so too, and gives those matches no rate and no dot.
6. **One player is blamed for it.** Of those without whom it doesn't hold up, that's whoever has the
   most matches in the pairing, on either side. A tie goes to the first in rules/arena.stet.
7. **The call on a character** goes by its matches against all the others. The first row that fits
   is the call, and a *deficit* is a lead for its opponents.

   | It has | The call |
   |-|-|
   | under 40 matches | Too few matches |
   | a clear lead over the ratings, which doesn't hold up without some player | Strong player, or Weak opponent |
   | a clear deficit against the ratings, which doesn't hold up without some player | Weak player, or Strong opponent |
   | a clear lead or deficit against the ratings, which isn't clear without a key player | Unproven |
   | a clear lead over the ratings | Strong character |
   | a clear deficit against the ratings | Weak character |
   | a lead in raw wins that's just skill | Strong player, or Weak opponent |
   | a deficit in raw wins that's just skill | Weak player, or Strong opponent |
   | none of those | Neither |

   Unlike a counter, a call doesn't need 4 players. If the row's lead or deficit doesn't hold up,
   the player named beside the call is whoever rule 6 blames. The call is Weak opponent or Strong
   opponent if they faced the character in more of those matches than they played it. An unproven
   call names a key player, as in rule 4, and any other call gives its figure without whoever played
   the character most. The bench is offered for a blamed player or a key player, and for that
   keenest one if they played over a quarter of the matches, except as below.
   - **Nobody is blamed for a lead or deficit that holds up without them.** If one that's just skill
     holds up without every player, the call adds "No one player explains them.", and no bench is
     offered.
8. **A circle** is three or more counters that lead back to the first. It's made of the counters in
   the chosen matches, whichever updates they came from. If any of them has a home, the circle says
   where their homes overlap. If two can't overlap, it reads "Never at once", names the first two
   that clash in rule 10's order, and is listed after the others.
9. **A counter's home** is a *part* of the season: one run of consecutive updates, one stage or one
   skill band. A part can be one character's home against another if:
   - in its m matches, that's a real counter by rule 4;
   - the pairing's other n matches number 40 or more, with an edge under +5;
   - the gap between those two rounded edges is at least 125 × √(1/m + 1/n).

   Of several, the home is the one whose gap is the largest multiple of its bar. Ties go to runs
   (earliest start, then shortest), then stages, then bands, in the filters' order. Homes are found
   in the whole season, less the benched player's matches. Either side may have one, even with no
   counter overall, and a counter without one isn't said to hold everywhere.
   - **Choosing a home always shows a real counter,** with exactly the edge and matches given for it.
   - **A home's matches and those outside it are all of the pairing's,** each once, and no filter
     changes a home.
10. **Homes are listed** in the order of those ties, and then in the grid's order. A run was *brought*
    by its first update, unless that's 1.0, and *ended* by the update after its last. The grid marks
    a home unless the filters choose another stage, another band or only other updates.
11. **A bar in the evidence** has the edge and matches that choosing it would give, with the other
    filters and the bench kept. It's from the side shown, which a click keeps unless the other side
    leads there. It's marked if it has under 40 matches, or is a real counter for either side.
12. **The counter-pick** against a character is the real counter to it, by rule 4, with the largest
    edge in the chosen matches. Edges have skill removed, whichever way the grid is switched, and
    are compared to a tenth. A tie goes to the pairing with more matches, and then to the first in
    the grid. If the grid marks the cell's home, the line goes on to it, as in "It holds only in 2.0
    to 2.1, where it's +13.3 in 866." If the filters choose just that home and nothing else, whoever
    is on the bench, it simply ends "only in 2.0 to 2.1". Choosing the line opens the pairing's
    evidence, and leaves the filters and the bench alone. If there's no real counter, there's
    nothing to choose, and no lesser lead is named. The line then reads "No proven counter in these
    matches. Try a wider filter." if any update, stage or band is chosen. If none is, it reads "No
    counter here", whoever is on the bench. A run of all four updates in the address, as in
    `?update=launch&through=finals`, counts as chosen.
    - **Each figure is exactly that of the matches it's said of.** The first edge and matches are
      the pairing's cell's with skill removed, in the same view. A home's are those in "When and
      where".
    - **A character is never named against itself.**

A lead is never more than one of real, unproven and gone. But each side of a pairing is judged by
itself, so one can win more often while the other beats the ratings. Then the first can be listed as
gone while the second is a counter or unproven, and the evidence opens from the second's side, with
a line for the lead that's gone.

## Its limits

- **Luck will now and then pass for a counter,** or for a strong or weak character, among so many
  pairings and filters. So can the lead of a player who was in under a third of the matches. In
  seasons 1 to 100, under all 100 mixes of single filters and with nobody on the bench:

  | Stamps | Real counter | Unproven |
  |-|-|-|
  | on a pairing with a planted counter | 25,694 | 1,161 |
  | on a lead that was planted as one player's | 100 | 266 |
  | where nothing was planted | 243 | 215 |

- **One player's lead can be named as the counter-pick,** with no warning, if luck leaves a clear
  lead without them. That's rare with no filter, but season 120 gives Vex against Gale, where all
  that was planted is Zugzwang's mental block.
- **Luck can make a home, or hide one.** Six are planted in each season. In seasons 1 to 100, with
  nobody on the bench, it hid 2 of those 600, and the other 598 were found in just the planted part.
  It made 21 more, in 20 of the seasons, so about one season in five lists a false home, and one
  home in 30 is false. None of those was on a counter that was planted for the whole season.
- **A home is only one part.** A counter that needs both a stage and an update gets one of them at
  best, and having no home doesn't show that a counter holds everywhere.
- **"Only in" doesn't rule out a counter elsewhere.** It means that the other matches, taken
  together, have an edge under +5. So a few views stamp "Real counter" outside a home, or find a
  circle within one update and still label it "Never at once".
- **Ratings can't tell a player from the only character that they play.**
- **A circle's counters may never have held at the same time.** With all updates chosen, season 1
  has a circle through Cinder over Brakka, which ended with 1.0, and Thorn over Gale, which began
  with 2.0. That one reads "Never at once", but the page can only tell where it has found the homes.
- **Having no counter-pick doesn't mean that nobody is ahead.** Under narrow filters, few pairings
  have enough matches to be a counter. The grid still shows every edge.
- **A lead that reads "too few left" may not have shrunk,** and may even have grown. There's just
  too little left to tell, but it's still listed as gone, and the player is still blamed for it. So
  is the one beside a call that reads "Too few are left".
- **"Without" a player means without two, while someone is on the bench.** "Bench … instead" brings
  the first one back, so it leads to other matches than those.
- **"See this matchup in the whole season" empties the bench,** as well as the filters.
- **A replay can't be undone on the page.** Reset keeps the season, and Back leaves the site. To
  return to season 1, take `season` out of the address.
- **A finger that starts to scroll on the handles' track can change the updates** as well.
- **Some things can be out of sight.** In high contrast mode, the popularity bars, the rate bars and
  the evidence's dots aren't drawn, though their figures are. On a tablet, the ladder may have to be
  scrolled sideways for its last columns.

## What's proved

The proofs are about the calculations in site/src/rules, and hold for any history of matches. Their
claims have the rules' numbers written out, so changing a threshold in the code breaks a proof.
Three gaps apply to every row below:

- **Nothing on the screen is proved.** It's only tested that each button, handle and link makes the
  right choice, that each panel is given the right matches, and that it shows the answer with the
  right words and marks.
- **Meeting a rule doesn't make a finding true.** A counter, a call, a counter-pick or a home can
  still be luck, or the work of a player who was in under a third of the matches. See "Its limits".
- **It isn't proved that a calculation finishes,** only that it's right when it does.

| About | What's proved | Where the proof stops |
|-|-|-|
| Predictions | Each comes from the ratings that the earlier matches left. Reversing a match's result, or changing anything after it, leaves both players' chances in it as they were. The two chances add up to 100%. A larger lead in rating never gives a smaller chance. A lead of one point makes a player the favorite, and a lead of 400 gives 90.9%. | The chances for other leads are only tested, on every lead that there can be. |
| Ratings | They start at 1500. After a match, the winner's goes up and the loser's goes down, by the chance that the loser was given times 48, or times 12 once that player has had 30 matches. Ratings stop at 0 and 4000. Nobody else's moves. | The ratings, ranks and records in the ladder's table and chart are only tested. |
| Filters | They choose exactly the matches in their updates, stage and band, less the benched player's, and change no prediction. With the bench empty, benching a player leaves just the matches that the figures "without" them were about. | That last part doesn't hold if someone is on the bench already. The figures then leave out both players, but benching the second brings the first back. |
| The grid | Each cell has exactly its pairing's wins, losses and predicted wins, with and without each player. Opposite cells have each other's wins and losses, their win rates add up to 100%, and their edges cancel. | |
| Mirrors | A mirror's edge is zero, with or without skill. It's never a counter, and never listed as gone. | |
| Counters | A pairing is a counter exactly when it meets rule 4, and gets each other verdict exactly when it's due. A counter won more than was predicted, and still did with any one player left out. Its lead is clear without each key player. An unproven lead names the player whom rule 4 says. No two characters counter each other. The evidence for a counter or an unproven lead opens from the side that leads. | Which side any other pairing opens from is only tested, as is the checklist in the evidence. |
| Vanishing advantages | Each that meets rule 5 is listed exactly once, under the player whom rule 6 blames, with its figures with and without them. Nothing else is listed, and never a real counter or an unproven lead. | The list's order, and the blamed player's own wins and losses, are only tested. |
| The call | It's the one that rule 7 gives, from just the character's matches against the others. A strong character won more than was predicted, and a weak one less, even with any one player left out. Either is clear without each key player. Each call names the player whom rule 7 says, and counts exactly how often they played the character and faced it. A call of a strong or weak player or opponent offers to bench just the player whom rule 6 blames, if there is one. The lead or deficit doesn't hold up without them, and is smaller without them unless under 20 matches are left. Wins or losses that are just skill count as no one player's exactly when they hold up without every player. | If several players tie for playing the character most, any of them may be named. The commentators' headline, and whether any other call offers the bench, are only tested. |
| The counter-pick | A character is named exactly when there's a real counter, and it's the one that rule 12 picks, ties included. No character is named against itself. The edge and matches are exactly its cell's, with skill removed. That pairing's evidence shows the same real counter, with the same results. When the filters count as choosing just a home, its results are the cell's. | That the line gives the right home, with that home's figures, and which of its two endings it has, are only tested. |
| Circles | Every circle that's found is a real circle of the counters, and none is missed. | That none is listed twice, and that the shortest come first, is only tested. A circle's counters may come from different updates. |
| Homes | One character has a home against another exactly when some part of the season meets rule 9, and never has two. It's the part that rule 9 picks, ties included. The results inside and outside it are exact, and add up to the pairing's whole season, less the bench. With the filters set to a home, the evidence shows a real counter with the same results. Homes are listed in the order of their parts. | "Only in 1.0" means that the other matches, taken together, have an edge under +5. Some of them can still show a real counter under other filters. That no filter changes a home is only tested, as are the patch notes and the order within a part. |
| Marks and bars | The filters count as shutting out a home exactly when rule 10 says, and then none of its matches is chosen. Each bar in the evidence has the results that choosing it would give, and names a counter exactly when there'd be one, for the right side. | That the grid marks just the homes that aren't shut out is only tested. So are which bars there are, the mark for under 40 matches and the side shown. |
| Circles' homes | Where a circle's homes overlap, the overlap has exactly the matches that are in all of them. "Never at once" names two of the circle's own homes, and no match can be in both. A circle gets neither only if it has no homes. Those that are "Never at once" go last, and none is lost. | This is about the homes, and a counter can turn up outside its home. If no two homes clash, they all overlap: that's checked on every call, and tested on every three parts. Which clash is named first is only tested. |
| Popularity | Each player's picks of each character are counted exactly. The characters are in order of picks, and each one's keenest player picked it most. | Adding up a character's picks, and its share of them all, is only tested. |

The claims rely on a few one-line functions that the code uses too, so a slip in one of those could
change both: `Bout.is_win`, `Bout.has`, `Bout.fields`, `Ladder.rating`, `Grid.at`, `Grid.total`,
`Grid.is_counter`, `Picks.by` and `Picks.of`. The tests cover them.

## What's only tested

Beside the last column above:

- Everything on the screen. Page tests read back the figures, verdicts, ticks, calls, lists and
  drawings, and compare most of them with site/src/model.tests, a plain version that shares no code
  with the rules.
- That a finger drags the handles as a mouse does, from every run to every update, and that the
  filters scroll away on just a phone. Both are tried in Chromium's emulation, and on no real phone.
- That the grid leaves the browser its shortcuts. No arrow with Alt, Ctrl or Meta moves a cell, but
  Alt+Down is the only one that a test can see the browser act on.
- The made-up season and its answer key, and that the analysis finds everything planted in each of
  the first ten seasons.

No season that's been tried is without a home, so test/no_homes.sh gives "When and where" an empty
list.

## What's checked as it runs

An index, a sum or a range that the compiler hasn't proved safe has a guard, which stops the call
and never gives a wrong number. A value in the address that can't be read gets its default. None of
the rules above depends on a check at run time, except the one noted for circles' homes.

## The code

| In site/src | |
|-|-|
| rules/ | The analysis, as plain functions. It sees only results, and never imports season/. |
| season/ | The made-up history, the truth behind it, and the answer key. |
| views/ | A file for each panel, with its styles and its page tests. |
| app.stet | The page's state, and the order of the panels. |

The ladder is Stet's extra/data_table, the run's handles are its widgets/range_slider, and the look,
the tooltips and the icons are Stet's too. These parts might have fit, and were left:

- extra/data_table for the matchup grid, which is a heat map whose rows and columns have to stay in
  the same order, and not a list of records to sort or search.
- extra/data_table for "When and where", whose few rows are buttons, read as patch notes, and have
  a fixed order.
- widgets/tabs for the filters and the grid's switch, which redraw the same panels and don't choose
  between them.
- widgets/combobox for finding a player, since the ladder's own search does that.
