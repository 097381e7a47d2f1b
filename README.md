# Strong Character or Strong Player

This page checks what esports commentators say about a fighting game's characters. They call
Sovereign unbeatable because it wins 82% of its matches. But the champion, Halcyon, played nearly
all of those, and without Halcyon it wins half.

The page makes up a season of 32,000 one-on-one matches between 48 players, who choose from eight
characters. It rates the players, and predicts each match from their ratings. The wins that are left
over are a character's *edge*: +10 means ten more wins in 100 matches than were predicted. One
character *counters* another if it has an edge that luck or one player is unlikely to explain.

## Check a commentator's claim

The page runs in a browser, with no server of its own. It's written in Stet, whose pages are
experimental and have mostly been tried in Chromium. With Stet installed, run this in the project's
folder:

    stet run --watch

Suppose that a commentator says "Sovereign is unbeatable, and nothing beats Thorn either."

1. Open <http://127.0.0.1:8080/?subject=sovereign>. Under "The commentators say", Sovereign wins
   82.0% of its 3,646 matches. But the ratings predicted 81.1%, and without Halcyon it wins 49.6%.
   So the page's *call*, which is its answer on that character, is "Strong player".
2. Click "Bench Halcyon". The *bench* takes one player's matches out of the figures. Sovereign now
   wins 49.6% of 617 matches, and the call is "Neither", which means neither strong nor weak.
3. Click "Reset", and then Thorn's green leaf. The line under the call is the *counter-pick*, or
   what to pick against Thorn. It reads "Countered by Vex: +18.4 in 1,021 matches".
4. Click that line. The *evidence* for Vex against Thorn opens, and is stamped "Real counter".

## How far to trust it

**The main calculations are proved.** For any history of matches, the predictions, counters, calls,
counter-picks, circles of counters and advantages that vanish are the ones that the rules below
give. **The screen and the made-up season are only tested.** A later section has the details.

A finding that meets the rules can still be wrong, so read "Its limits" before you use one on air.

## The rest of the page

- **The filters** at the top redraw the page for one game update, stage or skill band. To choose a
  *run* of updates, such as 2.0 to 2.1, move the two handles above them with a mouse, a finger or
  the arrow keys. A finger's drag chooses the same run as a mouse's.
- **"Who gets picked"** shows how popular each character is.
- **"Matchup grid"** has a cell for each *pairing* of two characters, in raw wins or with skill
  removed. Click a cell, or move with the arrow keys, to see its evidence. An arrow with Alt, Ctrl
  or Meta is left to the browser.
- **"When and where"** lists the counters that hold in only a part of the season, which is their
  *home*. Choose one to set the filters to just that part, or click a bar in the evidence to change
  just one filter.
- **"Circles of counters"** finds the characters that each beat the next. Pick one to light it up.
- **"Gone without one player"** lists the advantages that vanish without someone.
- **"The ratings behind it"** has the *ladder* of players, as rated at the end of the chosen
  updates. Any of them can be benched. The bench holds one player, and doesn't change the answer
  key.
- **"The answer key"** lists what was planted in the season, and whether the page found it. Replay
  the season to try other luck.

On a phone, the filters scroll away with the page. A line that says what's chosen stays on screen,
and leads back to them. A phone is any window up to 640 pixels wide, or a touch screen up to 480
high.

The filters, the bench, the season and the chosen matchup are in the address, so a link shares them.
A run is written `?update=overhaul&through=finals`, and a `through` is ignored unless it's after
`update`. A value that can't be read gets its default.

## The rules that it keeps

1. **A match is predicted only from ratings held before it.** Ratings are Elo's. They start at 1500
   and move by up to 48 points in a player's first 30 matches, and up to 12 after that. Filters and
   the bench choose which matches are counted, and never change a prediction.
2. **One character's wins against another are the other's losses.** So a match has one skill band,
   set by the average of both players' ratings before it: Rookie is under 1400, Elite is 1600 and
   up, and Regular is between.
3. **Mirror matches favor nobody.** One counts as a win and a loss, and as two picks. A character's
   overall record leaves them out.
4. **A counter needs enough matches from several different players.** That's a clear lead over the
   ratings, which holds up without any one player and is clear without each key player, and 4
   different players on each side. One match makes someone one of the 4.
   - A lead is *clear* if it has 40 matches, and is at least +5 and at least 125 ÷ √matches, which
     luck seldom reaches. A lead in raw wins is measured from 50%, and one over the ratings is the
     edge. Rates are rounded to a tenth first.
   - It *holds up* without a player, whichever side they were on, if half of it is left in 20 or
     more matches, or if what's left is clear by itself.
   - A *key player* is on one side or the other in a third or more of the matches being judged.
   - It's *unproven* if all that it lacks is to be clear without a key player. That player is named,
     and of several, it's the one with the most matches, with ties as in rule 6. An unproven pairing
     isn't a counter, so it has no arrow and is in no circle.
   - It's *just skill* if it's clear only in raw wins, and the edge is under half of it.
5. **An advantage vanishes if it's clear, and doesn't hold up without some player.** A pairing with
   a clear lead over the ratings is judged on that lead alone, and any other on its raw wins. So a
   real counter is never listed as gone, and nor is an unproven one. A lead with under 20 matches
   left stays in the list, and reads "too few left". The evidence says so too, and gives those
   matches no rate and no dot.
6. **One player is blamed for it.** Of those without whom it doesn't hold up, that's whoever has the
   most matches in the pairing, on either side. A tie goes to the first in the list of players,
   which is in site/src/rules/arena.stet.
7. **The call on a character** goes by its matches against all the others. The first row that fits
   is the call, and a *deficit* is a lead for its opponents.

   | It has | The call |
   |-|-|
   | under 40 matches | Too few matches |
   | a clear lead over the ratings, which doesn't hold up without some player | Strong player, or Weak opponent |
   | a clear deficit against the ratings, which doesn't hold up without some player | Weak player, or Strong opponent |
   | a clear lead or deficit against the ratings, which isn't clear without a key player | Unproven |
   | a clear lead over the ratings | Strong character |
   | a clear deficit against the ratings | Weak character |
   | a lead in raw wins that's just skill | Strong player, or Weak opponent |
   | a deficit in raw wins that's just skill | Weak player, or Strong opponent |
   | none of those | Neither |

   Unlike a counter, a call doesn't need 4 players. One player is named beside it, with the figure
   without them:
   - If the row's lead or deficit doesn't hold up, that's whoever rule 6 blames, and the bench is
     offered. The call is Weak opponent or Strong opponent if they faced the character in more of
     those matches than they played it.
   - An unproven call names a key player, as in rule 4, and offers the bench.
   - Any other call names whoever played the character most, with ties as in rule 6. It offers the
     bench if they played over a quarter of the matches, except as below.
   - **Nobody is blamed for a lead or deficit that holds up without them.** If one that's just skill
     holds up without every player, the call adds "No one player explains them.", and no bench is
     offered.
8. **A circle** is three or more counters that lead back to the first. It's made of the counters in
   the chosen matches, whichever updates they came from. If any of them has a home, the circle says
   where their homes overlap. If two can't overlap, it reads "Never at once", names the first two
   that clash in rule 10's order, and is listed after the others.
9. **A counter's home** is a *part* of the season: one run of consecutive updates, one stage or one
   skill band. A part can be one character's home against another if:
   - in its m matches, that's a real counter by rule 4;
   - the pairing's other n matches number 40 or more, with an edge under +5;
   - the gap between those two rounded edges is at least 125 × √(1/m + 1/n).

   Of several, the home is the one whose gap is the largest multiple of its bar. Ties go to runs
   (earliest start, then shortest), then stages, then bands, in the filters' order. Homes are found
   in the whole season, less the benched player's matches. Either side may have one, even with no
   counter overall. A counter without one isn't said to hold everywhere.
   - **Choosing a home always shows a real counter,** with exactly the edge and matches given for
     it.
   - **A home's matches and those outside it are all of the pairing's,** each once, and no filter
     changes a home.
10. **Homes are listed** in the order of those ties, and then in the grid's order. A run was
    *brought* by its first update, unless that's 1.0, and *ended* by the update after its last. The
    grid marks a home unless the filters choose another stage, another band or only other updates.
11. **A bar in the evidence** has the edge and matches that choosing it would give, with the other
    filters and the bench kept. It's from the side shown, which a click keeps unless the other side
    leads there. It's marked if it has under 40 matches, or is a real counter for either side.
12. **The counter-pick** against a character is the real counter to it, by rule 4, with the largest
    edge in the chosen matches. Edges have skill removed, whichever way the grid is switched, and
    are compared to a tenth. A tie goes to the pairing with more matches, and then to the first in
    the grid. Choosing the line opens the pairing's evidence, and leaves the filters and the bench
    alone.
    - If the grid marks the cell's home, the line goes on to it, as in "It holds only in 2.0 to 2.1,
      where it's +13.3 in 866." If the filters choose just that home and nothing else, whoever is on
      the bench, it simply ends "only in 2.0 to 2.1".
    - If there's no real counter, there's nothing to choose, and no lesser lead is named. The line
      reads "No proven counter in these matches. Try a wider filter." if any update, stage or band
      is chosen. If none is, it reads "No counter here", whoever is on the bench.
    - A run of all four updates in the address, as in `?update=launch&through=finals`, counts as
      chosen.
    - **Each figure is exactly that of the matches it's said of.** The first edge and matches are
      the pairing's cell's with skill removed, in the same view. A home's are those in "When and
      where".
    - **A character is never named against itself.**

A lead is never more than one of real, unproven and gone. But each side of a pairing is judged by
itself, so one can win more often while the other beats the ratings. Then the first can be listed as
gone while the second is a counter or unproven. The evidence opens from the second's side, with a
line for the lead that's gone.

## Its limits

- **Luck will now and then pass for a counter,** or for a strong or weak character, among so many
  pairings and filters. These are the stamps in seasons 1 to 100, under all 100 mixes of single
  filters and with nobody on the bench:

  | Stamps | Real counter | Unproven |
  |-|-|-|
  | on a pairing with a planted counter | 25,694 | 1,161 |
  | on a lead that was planted as one player's | 100 | 266 |
  | where nothing was planted | 243 | 215 |

- **One player's lead can pass for the character's,** with no warning, if they were in under a third
  of the matches, or if luck leaves a clear lead without them. That's rare with no filter. But
  season 120 gives Vex as the counter-pick against Gale, where all that was planted is that
  Zugzwang, who plays Gale most, falls apart against Vex.
- **Ratings can't tell a player from the only character that they play.**
- **Having no counter-pick doesn't mean that nobody is ahead.** Under narrow filters, few pairings
  have enough matches to be a counter. The grid still shows every edge.
- **A lead that reads "too few left" may not have shrunk,** and may even have grown. It's listed as
  gone and the player is blamed all the same, as is the one beside a call's "Too few are left".
- **Luck can make a home, or hide one.** Six are planted in each season. In seasons 1 to 100, with
  nobody on the bench, luck hid 2 of those 600, and the rest were found in just the planted part. It
  made 21 more, so about one season in five lists a false home, and one home in 30 is false. None of
  those was on a counter that was planted for the whole season.
- **A home is only one part.** A counter that needs both a stage and an update gets one of them at
  best, and having no home doesn't show that a counter holds everywhere.
- **"Only in" doesn't rule out a counter elsewhere.** It means that the other matches, taken
  together, have an edge under +5. So a few views stamp "Real counter" outside a home, or find a
  circle within one update and still label it "Never at once".
- **A circle's counters may never have held at the same time.** The page can only say "Never at
  once" where it has found their homes.
- **"Without" a player means without two, while someone is on the bench.** "Bench … instead" brings
  the first one back, so it leads to other matches than those.
- **"See this matchup in the whole season" empties the bench,** as well as the filters.
- **A replay can't be undone on the page.** Reset keeps the season, and Back leaves the site. To
  return to season 1, take `season` out of the address.
- **A finger that starts to scroll on the handles' track can change the updates** as well.
- **Some things can be out of sight.** In high contrast mode, the popularity bars, the rate bars and
  the evidence's dots aren't drawn, though their figures are. On a tablet, the ladder may have to be
  scrolled sideways for its last columns.

## What's proved, and what's only tested

The proofs cover site/src/rules. They show that a calculation is right when it finishes, and not
that it always finishes.

| Rule | Proved | Only tested |
|-|-|-|
| 1. Ratings | No match's result changes its own prediction, or an earlier one. | |
| | Ratings move by Elo's amounts, between 0 and 4000. | The ladder's figures |
| | Chances add up to 100%, and never fall as a lead in rating grows. | Their exact values |
| | The filters and the bench choose exactly their matches. | |
| 2. The grid | Each cell is exact, with and without each player, and opposite edges cancel. | |
| 3. Mirrors, picks | A mirror has no edge, and each player's picks are exact. | Totals and shares of the picks |
| 4. Counters | Each pairing gets the right stamp, and names the right player. | The evidence's checklist |
| | A counter beat the predictions, whoever is left out, and never goes both ways. | |
| | A counter or an unproven lead opens from its own side. | Any other pairing's side |
| 5, 6. Vanishing | Just the right leads are listed, once each, with the right player and figures. | Their order, and that player's own record |
| 7. The call | The call, its figures, the player named and the bench's offer are right. | The headline, and ties for playing a character most |
| | A strong character beat the predictions whoever is left out, and a weak one fell short. | |
| 8. Circles | Every circle that's found is real, and none is missed. | That none comes twice, and that the shortest come first |
| | An overlap of homes is exact, and "Never at once" names two that clash. | Which two it names |
| 9. Homes | Each side has just the right home, and choosing it shows that counter. | That no filter changes a home |
| 10. Their order | Homes are in their parts' order, and the right ones are shut out. | The order within a part, the patch notes and the grid's marks |
| 11. Bars | A bar has the results, and any counter, that choosing it would give. | Which bars there are, their side, and the mark for under 40 |
| 12. Counter-pick | It's the right character, with its cell's figures, and its evidence agrees. | The home that the line gives, and its figures |

That a circle's homes all overlap if no two clash is checked on every call, and tested on every
three parts. An index, a sum or a range that isn't proved safe is checked on every call too. A check
that fails stops the call, and never gives a wrong number.

The claims rely on a few one-line functions that the code uses too, so a slip in one of those could
change both: `Bout.is_win`, `Bout.has`, `Bout.fields`, `Ladder.rating`, `Grid.at`, `Grid.total`,
`Grid.is_counter`, `Picks.by` and `Picks.of`. The tests cover them.

The tests stop short in three places. Touch and the phone's layout are tried in Chromium's
emulation, and on no real phone. Of the shortcuts that are left to the browser, a test can only see
it act on Alt+Down. And that the page finds everything planted is tested in just the first ten
seasons.

## For programmers

    stet prove             # proves the claims
    stet test --scripts    # runs the tests, some of which need Chromium
    stet release           # writes the site to site/dist, to be served at the top of a site

On four cores, the proofs take about a minute from scratch, and the tests about six. Most of that is
one test in views/filters.tests, which tries every drag of the handles. One panel's tests usually
take under a minute, as in `stet test site/src/views/inspector.tests`.

| In site/src | What it holds |
|-|-|
| rules/ | The analysis, as plain functions. It sees only results, and never imports season/. |
| season/ | The made-up history, the truth behind it, and the answer key. |
| views/ | A file for each panel, with its styles and its page tests. |
| app.stet, app.tests | The page's state and the order of its panels, and tests of the page as a whole. |
| model.tests | A plain version of the rules, which most page tests compare the screen with. |

No season that's been tried is without a home, so test/no_homes.sh gives "When and where" an empty
list.

The model and the spec functions repeat the rules on purpose, with their numbers written out. So
changing a number in the code breaks a proof or a test.

The code has some words of its own:

| In the code | On the page |
|-|-|
| bout | A match. Stet uses `match` as a keyword. |
| lens | The grid's switch. `:raw` is "Raw wins", and `:adjusted` is "Skill removed". |
| linchpin | The player whom a lead "rests on", and whom rule 6 blames. rules/lead.stet chooses them. |
| doubted player | The key player whom an "Unproven" stamp names. |
| mirage | An advantage in "Gone without one player". A culprit is the player that it's listed under. |
| booth | The panel "The commentators say". rules/call.stet decides its call. |
| reputation | A character's record against all the others. |
| verdict | The stamp on a pairing. |
| inspector | The evidence. Its dots are the absences, and its bars are the breakdown. |
| scope | The filters and the bench. |

The ladder is Stet's extra/data_table, the handles are its widgets/range_slider, and the look, the
tooltips and the icons are Stet's too. These parts were left:

- extra/data_table doesn't suit the grid or "When and where", which have a fixed order and no
  search.
- widgets/tabs doesn't suit the filters or the grid's switch, which redraw the same panels.
- widgets/combobox isn't needed to find a player, since the ladder has its own search.
