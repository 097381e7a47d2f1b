# Reviews

## 2027-01-09, of 98fa921

One small bug, and no wrong figure.

### What was tried

The built page was driven in Chromium, and read back against a separate model written from
README.md's rules.

- About 2,400 clicks at random, over several seasons, on the filters, the bench, the grid, the bars,
  the homes, the ladder and the answer key. The figures, stamps, calls, counter-picks, homes, counts
  of circles, vanishing leads and picks all agreed. After a long burst of clicks the address lags by
  up to half a second, and then catches up.
- The counter-pick ticket's eight cases, some 20 odd or damaged links, a replay of season 9999, the
  ladder's sorting and search, and widths from 320 to 1440 pixels.
- Every drag of either handle from every run, with a mouse and with a finger.
- README.md's counts of lucky counters and homes in seasons 1 to 100, which the model reproduces.

### Bugs

1. **A finger can't drag the left handle onto the right handle's update.**
   - *Input:* on a touch screen, open `?update=overhaul&through=finals`, and drag the left handle
     from 2.0 to 2.1 or beyond.
   - *The right answer:* 2.1 alone, with 8,000 matches, as the same drag gives with a mouse. A run is
     one or more updates, and README.md says that the handles move with a mouse, a finger or the keys.
   - *What it did:* the handle doesn't move, however often it's tried, and the page stays on 2.0 to
     2.1, with 16,000 matches. From any longer run it stops one update short: dragged all the way
     across from "All", it gives 2.0 to 2.1. The right handle works, and so does tapping 2.1.
   - Seen with Chromium's emulated touch at 320 to 1440 pixels, and in a page test that calls
     `add_touch_screen`, `finger_down` and `finger_move`. It wasn't tried on a real phone.

### For the owner to decide

These all follow README.md's rules, but could mislead someone on air.

- **"No counter here" is common for a character that has a well-known counter.** With one update and
  one stage chosen in season 1, it's the line in 31 of 80 views of the five characters that have a
  counter planted all season. `?subject=vex&update=overhaul&stage=foundry` gives it, while the grid
  has Brakka at +15.8 in 57 matches. The line doesn't say that matches are what's lacking. This is
  README.md's open question, since the ticket asked for the largest edge.
- **The counter-pick's figures can be read as its home's.** `?subject=gale` reads "Countered by Thorn:
  +6.5 in 1,506 matches, only in 2.0 to 2.1", but in 2.0 to 2.1 it's +13.3 in 866. The ticket asks for
  the cell's figures.
- **"Only in" can contradict the stamp beside it.**
  `?update=hotfix&through=overhaul&stage=foundry&us=cinder&them=brakka` stamps "Real counter", and
  under that says "Cinder counters Brakka only in 1.0". `?season=96&update=launch` finds a circle
  within 1.0 alone, and labels it "Never at once". Both are rare.
- **Luck, or one player, can be given out as the character's, with no warning beside it.**
  `?update=finals&band=rookie` calls Sovereign a "Strong character" on 42 matches, though the answer
  key says that it's ordinary. `?season=2&stage=foundry&band=regular&subject=gale` reads "Countered by
  Vex: +16.6 in 118 matches", where all that's planted is Zugzwang's mental block. In seasons 1 to
  100, 90 of the 10,000 mixes of single filters give a counter-pick that was planted as one player's.
- **"Without" a player means without two, while someone is on the bench.** `?benched=7&us=mochi&them=marina`
  reads "Without Quasar, it's −0.2 in 679 matches", which leaves out Zugzwang too. "Bench Quasar
  instead" brings Zugzwang back, so it leads to other matches than those.

Two blemishes: at 320 pixels, raw win rates touch their cells' borders, and
`?season=2&update=launch&through=overhaul&stage=foundry&us=sovereign&them=gale` offers "Bench Halcyon"
twice in the evidence.
