# Strong Character or Strong Player

The commentators say that Sovereign is unbeatable. It wins 82% of its matches, but nearly all of
those are the champion's, and without that one player it wins half.

This page makes up a season of 32,000 one-on-one matches, rates its 48 players, and sets each
pairing's wins against what the ratings predicted. What's left over is the character's *edge*: +10
means ten more wins in 100 matches than predicted. It all runs in the browser, with no server.

It's written in Stet, whose pages are experimental and have mostly been tried in Chromium.

    stet run --watch    # serves it at http://127.0.0.1:8080
    stet test           # runs the tests, some of which need Chromium
    stet prove          # proves the claims
    stet release        # writes the site to site/dist, to be served at the top of a site

## Using it

- **Click an update, a stage or a skill band** to redraw the page for just those matches.
- **Switch the grid** between raw wins and wins with skill removed. Click a cell, or move with the
  arrow keys, to see its evidence.
- **Pick a circle** of counters to light it up.
- **Bench a player** to take their matches out of everything, and watch what vanishes.
- **The answer key** lists what was planted in the season, and whether the page found it. Replay
  the season to try other luck.

The filters, the bench, the season and the chosen matchup are in the address, so a link shares them.

## The rules that it keeps

1. **A match is predicted only from ratings held before it.** Ratings are Elo's. They start at 1500
   and move by up to 48 points in a player's first 30 matches, and up to 12 after that. Filters and
   the bench choose which matches are counted, and never change a prediction.
2. **One character's wins against another are the other's losses.** So a match has one skill band,
   set by the average of both players' ratings before it.
3. **Mirror matches favor nobody.** One counts as a win and a loss, and as two picks. A character's
   overall record leaves them out.
4. **A counter needs enough matches from several different players:**
   - 40 matches, with 4 different players on each side;
   - an edge of at least +5, and of at least 125 ÷ √matches, which luck seldom reaches;
   - without any one player, on either side, half of that edge in 20 or more matches, or else an
     edge that passes those bars for matches and size by itself.

An advantage *vanishes* if it passes the bars for matches and size, in raw wins or over the ratings,
and then fails the last test. A circle is three or more counters that lead back to the first.

Ratings can't tell a player from the only character that they play, and among so many pairings and
filters, luck will now and then pass for a counter. The page says both.

## What's proved

These hold for any history of matches, for calls that return. The claims are in site/src/rules.

- Each prediction comes from the ladder as the earlier matches left it. Reversing a match's result,
  or changing anything after it, leaves both players' chances in it as they were.
- A win never lowers a rating, a loss never raises one, and nobody else's rating moves.
- Each cell of the grid has exactly its pairing's wins, losses and predicted wins. Opposite cells
  have each other's wins and losses, their win rates add up to 100%, and their edges cancel.
- A mirror's edge is zero, with or without skill, and it's never a counter.
- Every counter in the grid has at least 40 matches and 4 different players on each side. It won
  more than was predicted, and still did with any one player left out. No two characters counter
  each other.
- Every circle that's found is a real circle of the counters, and none is missed.
- Each player's picks of each character are counted exactly.

## What's only tested

- Elo's curve and step sizes, the filters and the bands, and the exact bars for an edge's size and
  for how much of it has to be left.
- Which player a vanishing advantage is blamed on, the call on each character, and the ladder.
- That the analysis finds everything planted in each of the first ten seasons.
- Everything that's drawn. Page tests read figures, lists and drawings back, and compare most of
  them with site/src/model.tests, a plain version that shares no code with the rules.

## The code

| In site/src | |
|-|-|
| rules/ | The analysis, as plain functions. It sees only results, and never imports season/. |
| season/ | The made-up history, the truth behind it, and the answer key. |
| views/ | A file for each panel, with its styles and its page tests. |
| app.stet | The page's state, and the order of the panels. |

The ladder is Stet's extra/data_table, and the look, the tooltips and the icons are Stet's too. Three
parts that might have fit were left:

- extra/data_table for the matchup grid, which is a heat map whose rows and columns have to stay in
  the same order, and not a list of records to sort or search.
- widgets/tabs for the filters and the grid's switch, which redraw the same panels and don't choose
  between them.
- widgets/combobox for finding a player, since the ladder's own search does that.
