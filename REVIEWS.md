# Reviews

## 2027-01-09, of 98fa921

One small bug, and no wrong figure.

### What was tried

The built page was driven in Chromium, and read back against a separate model written from
README.md's rules.

- About 2,400 clicks at random, over several seasons, on the filters, the bench, the grid, the bars,
  the homes, the ladder and the answer key. The figures, stamps, calls, counter-picks, homes, counts
  of circles, vanishing leads and picks all agreed. After a long burst of clicks the address lags by
  up to half a second, and then catches up.
- The counter-pick ticket's eight cases, some 20 odd or damaged links, a replay of season 9999, the
  ladder's sorting and search, and widths from 320 to 1440 pixels.
- Every drag of either handle from every run, with a mouse and with a finger.
- README.md's counts of lucky counters and homes in seasons 1 to 100, which the model reproduces.

### Bugs

1. **A finger can't drag the left handle onto the right handle's update.**
   - *Input:* on a touch screen, open `?update=overhaul&through=finals`, and drag the left handle
     from 2.0 to 2.1 or beyond.
   - *The right answer:* 2.1 alone, with 8,000 matches, as the same drag gives with a mouse. A run is
     one or more updates, and README.md says that the handles move with a mouse, a finger or the keys.
   - *What it did:* the handle doesn't move, however often it's tried, and the page stays on 2.0 to
     2.1, with 16,000 matches. From any longer run it stops one update short: dragged all the way
     across from "All", it gives 2.0 to 2.1. The right handle works, and so does tapping 2.1.
   - Seen with Chromium's emulated touch at 320 to 1440 pixels, and in a page test that calls
     `add_touch_screen`, `finger_down` and `finger_move`. It wasn't tried on a real phone.

### For the owner to decide

These all follow README.md's rules, but could mislead someone on air.

- **"No counter here" is common for a character that has a well-known counter.** With one update and
  one stage chosen in season 1, it's the line in 31 of 80 views of the five characters that have a
  counter planted all season. `?subject=vex&update=overhaul&stage=foundry` gives it, while the grid
  has Brakka at +15.8 in 57 matches. The line doesn't say that matches are what's lacking. This is
  README.md's open question, since the ticket asked for the largest edge.
- **The counter-pick's figures can be read as its home's.** `?subject=gale` reads "Countered by Thorn:
  +6.5 in 1,506 matches, only in 2.0 to 2.1", but in 2.0 to 2.1 it's +13.3 in 866. The ticket asks for
  the cell's figures.
- **"Only in" can contradict the stamp beside it.**
  `?update=hotfix&through=overhaul&stage=foundry&us=cinder&them=brakka` stamps "Real counter", and
  under that says "Cinder counters Brakka only in 1.0". `?season=96&update=launch` finds a circle
  within 1.0 alone, and labels it "Never at once". Both are rare.
- **Luck, or one player, can be given out as the character's, with no warning beside it.**
  `?update=finals&band=rookie` calls Sovereign a "Strong character" on 42 matches, though the answer
  key says that it's ordinary. `?season=2&stage=foundry&band=regular&subject=gale` reads "Countered by
  Vex: +16.6 in 118 matches", where all that's planted is Zugzwang's mental block. In seasons 1 to
  100, 90 of the 10,000 mixes of single filters give a counter-pick that was planted as one player's.
- **"Without" a player means without two, while someone is on the bench.** `?benched=7&us=mochi&them=marina`
  reads "Without Quasar, it's −0.2 in 679 matches", which leaves out Zugzwang too. "Bench Quasar
  instead" brings Zugzwang back, so it leads to other matches than those.

Two blemishes: at 320 pixels, raw win rates touch their cells' borders, and
`?season=2&update=launch&through=overhaul&stage=foundry&us=sovereign&them=gale` offers "Bench Halcyon"
twice in the evidence.

## 2027-01-09, a second review, of bccb8a2

One small bug, and again no wrong figure. The code is as it was for the review above, so its bug
is still open.

### What was tried

The built page was driven in Chromium, at what the first review doesn't list.

- 1,273 views of seasons 1, 3, 120 and 4242, with runs and the bench, and 25,460 pairings' evidence
  in them. A new model, with its own ratings, agreed on the stamps, the side shown, the ticks, every
  dot and bar, the blamed players' own records and all 48 rows of the ladder. The dots, the vanishing
  leads and the rating lines all stand where their scales say.
- Each form of sentence that the call and the evidence gave in those views.
- The answer key in seasons 1 to 200. It owns up to one miss in each of 30, 101, 120, 158 and 176.
- Double clicks, Back and Forward, the focus after a button goes away, Home, End, Page Up and Page
  Down on the handles, tooltips while a filter changes, and labels on the circles' arrows.
- 16 sizes of window, with and without touch, German and Arabic browsers, and high contrast.
- 100 replays in a row, which take 0.16 seconds each, and leave memory level at 50 MB.

### Bugs

1. **On a phone held sideways, the filters don't scroll away, and cover up to half of the screen.**
   - *Input:* open `?benched=0` on a touch screen of 667 by 375 pixels, and scroll down to the grid.
   - *The right answer:* README.md says "On a phone the filters scroll away with the page", leaving a
     line that says what's chosen. Held upright, at 390 by 844, that leaves 44 pixels covered, or 82
     with someone on the bench.
   - *What it did:* all of the filters stay on screen, and cover 196 of the 375 pixels. With nobody on
     the bench they cover 152, as they do at 844 by 390. Everything can still be scrolled to.
   - Seen with Chromium's emulated phones, and not on a real one.

### For the owner to decide

None of these breaks a rule in README.md.

- **"Weak player" often stands beside someone who is helping the character.**
  `?update=launch&band=elite&subject=mochi` reads "Weak player. Those losses come from who was
  playing", names only Quasar, and offers "Bench Quasar". But Mochi wins 42.8% with Quasar, and 38.9%
  without. Rule 7 names whoever played it most, and a commentator could take that for blame. In season
  1's 100 mixes of single filters, 75 of the 134 such calls that come from raw wins point this way.
- **A lead that grows without a player can be listed as gone without them.** At
  `?stage=harbor&band=elite&us=mochi&them=vex`, +12.6 is stamped "One player", "rests on Quasar", and
  is listed under "Each lead shrinks". Bench Quasar, and the cell reads +20.6, in 16 matches. README.md
  names this gap, and the page does say "too few left". In the same 100 mixes, that's 122 of the 241
  leads listed, and 22 of those keep half or more of their size.
- **One player's lead can pass for a counter with no filter at all.** `?season=120&subject=gale` reads
  "Countered by Vex: +18.4 in 1,192 matches", and its evidence says that no one player explains it.
  All that's planted is Zugzwang's mental block, but luck leaves a clear +7.3 without them. No other
  season of the 200 does this to a lead that was planted as one player's.
- **A replay can't be undone on the page.** "Replay with new luck" only goes forward, Reset keeps the
  season, and Back leaves the site. The way back to season 1 is to edit the address or open the link
  again.
- **Scrolling with a finger can change the updates.** At 390 pixels, a swipe up that starts on the
  middle of the handles' track scrolls the page, and also turns "All" into 1.0 to 1.1. Chromium does
  that to a plain slider too, but on a tablet, or a phone held sideways, this one is always on screen.
- **"See this matchup in the whole season" empties the bench,** and doesn't say so. At
  `?benched=0&update=launch&stage=dojo&band=rookie&us=sovereign&them=vex`, it brings Halcyon back.

Two blemishes: in high contrast mode the popularity bars, the rate bars and the evidence's dots
aren't drawn, though their figures are. And on a tablet 1080 pixels wide, the ladder's "Won" and bench
columns are out of sight until the table is scrolled sideways.
