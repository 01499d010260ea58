# Reviews

## 2027-01-09, at a158562

One small bug, and four gaps for the owner to decide. Places are in arrow presses from the middle.

### What was tried

- The released page in Chromium, by mouse, keys and touch, at 1400 by 900, 390 by 800 and 320 by
  660. The ticket's cases 7 and 8 gave what it asks.
- About 5,700 random presses, drags, keys, cancelled touches and buttons, checked against a model of
  "Bring back" and the table's limits. All 442 magnets that came back were drawn as they had lain.
- Charts with all 16 red numbers. None covered another or left the paper.
- The rules, run without the page: 200 reversals over every pattern and many tempers, a Whirl left
  at 615 places (always one whirlpool), and 40 tables with no iron. Of those, 39 stopped within ten
  minutes, and five more minutes changed no bird's rounded heading by over a degree.
- Not tried: another browser, a real phone, a screen reader, or the chimes' sound.

### Bugs

1. **A pole that's carried away and back to the same place puts out "Two poles".**
   - Input: choose "Two poles", Tab to the table, and move the hand 10 north, over the Lure. Press
     Enter, Up, Down, Enter. Right and then Left does it too, and so does a drag there and back.
   - Right answer: "Two poles" stays lit. README.md says that an experiment stays lit through "a
     carry that ends with the magnet as it was". The Lure is at the same place with the same pull,
     and only a comb has a way that it points.
   - What it did: the light went out, and the experiment's advice gave way to the general hint.
     Enter and Enter with no move between them leaves it lit.

### For the owner to decide

README.md names or implies each of these. The first two lose an arrangement for good.

1. **A magnet that waits because the table is full can never come back.** Leave six Whirls, at 10
   south, the middle and 10 north on the rows 10 east and 10 west. Choose "Two poles", and press
   "Bring back": four return. "How it works" says to "move what's in its way and press again", and
   the button stays on, but moving a pole only gets "Too many to come back" again. Removing a pole
   forgets the two Whirls. So one slip on "Two poles" always breaks up an arrangement of five or
   six. Should making room keep the waiting magnets? If not, the advice is wrong for this case.
2. **The poles of "Two poles" push the user's own magnets out of memory.** Leave a Comb 5 north and
   5 east, and press "Two poles" twice, as a double click would. The Comb is gone, and "Bring back"
   says "Too close to another to come back", about poles that are already lying there. "Two poles"
   and then "Ripples" or "Clear magnets" loses it too. Should clearing poles that nobody has moved
   count as the latest removal?
3. **One ordinary loop can have more cascades than the chart's 16 numbers.** Choose Squares, set
   Conformity to 0%, wait 20 seconds, and reverse the planet. The first three numbers, 48, 12 and
   14, vanish before the loop ends, and nothing says so. Reverse again: "Biggest cascade" is 47, but
   no number on the chart is over 46. Nine of the 25 loops at 0% conformity with no left magnets had
   over 16. Should a loop keep all its numbers?
4. **Sweeping a magnet during a reversal erases the start of its loop.** Start a reversal, drag the
   Lure round the table for a minute, let the reversal end, and start another. The faint line begins
   at a field of -18%, and all of the loop before that is missing. README.md warns of this only for
   "many storms". Should a loop that ran to its end always be whole?
