# Reviews

## 2027-01-09, at a158562

One small bug, and four gaps for the owner to decide. Places are in arrow presses from the middle.

### What was tried

- The released page in Chromium, by mouse, keys and touch, at 1400 by 900, 390 by 800 and 320 by
  660. The ticket's cases 7 and 8 gave what it asks.
- About 5,700 random presses, drags, keys, cancelled touches and buttons, checked against a model of
  "Bring back" and the table's limits. All 442 magnets that came back were drawn as they had lain.
- Charts with all 16 red numbers. None covered another or left the paper.
- The rules, run without the page: 200 reversals over every pattern and many tempers, a Whirl left
  at 615 places (always one whirlpool), and 40 tables with no iron. Of those, 39 stopped within ten
  minutes, and five more minutes changed no bird's rounded heading by over a degree.
- Not tried: another browser, a real phone, a screen reader, or the chimes' sound.

### Bugs

1. **A pole that's carried away and back to the same place puts out "Two poles".**
   - Input: choose "Two poles", Tab to the table, and move the hand 10 north, over the Lure. Press
     Enter, Up, Down, Enter. Right and then Left does it too, and so does a drag there and back.
   - Right answer: "Two poles" stays lit. README.md says that an experiment stays lit through "a
     carry that ends with the magnet as it was". The Lure is at the same place with the same pull,
     and only a comb has a way that it points.
   - What it did: the light went out, and the experiment's advice gave way to the general hint.
     Enter and Enter with no move between them leaves it lit.

### For the owner to decide

README.md names or implies each of these. The first two lose an arrangement for good.

1. **A magnet that waits because the table is full can never come back.** Leave six Whirls, at 10
   south, the middle and 10 north on the rows 10 east and 10 west. Choose "Two poles", and press
   "Bring back": four return. "How it works" says to "move what's in its way and press again", and
   the button stays on, but moving a pole only gets "Too many to come back" again. Removing a pole
   forgets the two Whirls. So one slip on "Two poles" always breaks up an arrangement of five or
   six. Should making room keep the waiting magnets? If not, the advice is wrong for this case.
2. **The poles of "Two poles" push the user's own magnets out of memory.** Leave a Comb 5 north and
   5 east, and press "Two poles" twice, as a double click would. The Comb is gone, and "Bring back"
   says "Too close to another to come back", about poles that are already lying there. "Two poles"
   and then "Ripples" or "Clear magnets" loses it too. Should clearing poles that nobody has moved
   count as the latest removal?
3. **One ordinary loop can have more cascades than the chart's 16 numbers.** Choose Squares, set
   Conformity to 0%, wait 20 seconds, and reverse the planet. The first three numbers, 48, 12 and
   14, vanish before the loop ends, and nothing says so. Reverse again: "Biggest cascade" is 47, but
   no number on the chart is over 46. Nine of the 25 loops at 0% conformity with no left magnets had
   over 16. Should a loop keep all its numbers?
4. **Sweeping a magnet during a reversal erases the start of its loop.** Start a reversal, drag the
   Lure round the table for a minute, let the reversal end, and start another. The faint line begins
   at a field of -18%, and all of the loop before that is missing. README.md warns of this only for
   "many storms". Should a loop that ran to its end always be whole?

## 2027-01-09, second review, at c93362f

Two bugs, of which the first loses a user's work, and four points for the owner to decide. The code
is the same as in the review above, whose findings aren't repeated.

### What was tried

- The released page in Chromium, in 19 window sizes from 320 by 256 to 2560 by 1300. Also swipes and
  double taps, a pen, two mouse buttons at once, Esc with nothing focused, the dialog, the opening
  demonstration, Back and Reload, and forced colors. The chimes start notes only while they're on.
- The spec's rules, read back from 640 drawn frames on 40 tables, under storms, magnets and the
  planet. No bird left its pin, each was in exactly one flock, every flock was in one piece and
  agreed, and the flock figures matched. "Cascades" gave the same numbers at 4, 30 and 144 frames a
  second.
- The rules, run without the page: 600 scatters, 36 reversals in pairs, and 120 tables with left
  magnets and sliders mostly at their ends. All 120 stopped within 90 seconds, and in another minute
  no bird turned by over a quarter of a degree.
- Not tried: another browser, a real phone, a screen reader, or listening to the chimes.

### Bugs

1. **On a phone, touching the blank space beside the table works controls that can't be seen.**
   - Input: on a 390 by 664 touch screen, leave a Lure, and reverse the planet to the end. Scroll
     until the pattern buttons are just under the table, with "The birds" below them. Tap the dark
     space just left of the rim's "S", 19 pixels from the left and 200 from the top.
   - Right answer: nothing happens, since nothing is drawn there.
   - What it did: it chose the hidden "Ripples". The Lure, the birds, the loop and its 12 numbers all
     went. A faint earlier loop goes too, and only the magnets can be brought back. Two taps on the
     other side, at 371 and 200, choose "Two poles" twice, and then the Lure is lost as well. A swipe
     there to scroll, with the planet's slider hidden behind it, stopped a reversal and threw the
     field from -48% to -100%.
   - The tap does the same at 412 by 700, 430 by 740, 600 by 700 and 600 by 900, and so does a mouse.
     It didn't at the ticket's 390 by 800. At 600 by 700, cut-off ends of the hidden buttons and text
     also show at the window's edges.
2. **The ticket's case 3 fails once the page has been open for five seconds.** This one is small.
   - Input: open the page without "reduce motion", and let the demonstration finish. Choose Comb, Tab
     to the table, and press Down ten times and then Enter. Press Enter, Right five times, Delete,
     Esc and "Bring back".
   - Right answer: the comb lies 10 east of the middle, pointing east, and the row shows 18%. The
     case says so for a freshly opened page, and it's what happens with "reduce motion".
   - What it did: the unseen hand started at the north rim. The comb lay on that rim, about 18 north
     and 9 east, pointing 24° south of east, and the row showed 1%. Enter with no arrows leaves a
     magnet on the rim too. Walking back along the row misses the middle by half a press, so case 1's
     places can't be reached that way.

### For the owner to decide

1. **A swipe to scroll changes any slider that it starts on.** At 390 by 800, an upright swipe from
   the planet's slider scrolled the page, but also stopped the reversal and set the field to -52%. One
   from Conformity changed 90% to 24%, and put out "Cascades". Chromium's plain slider does the same,
   but here the sliders span a list that has to be scrolled. Should a scroll leave them alone?
2. **At 100% stubbornness, two loops differ though nothing was changed.** Set it on the first table,
   wait 20 seconds, and reverse the planet twice. The numbers began 31, 27, 30, 38, 48, and then 51,
   38, 33, 5, 36. The caption says that the field first "turns everyone north", but 37 and then 43
   birds still faced south. "How it works" offers the faint line to show what a magnet changed, so a
   user would blame the magnet. From 0% to 80%, the two loops had the same numbers.
3. **In some windows a reversal's table and chart can't be seen together.** README.md says that on
   an upright phone the chart is scrolled into view under the table. At 360 by 640 and 375 by 553,
   "Cascades" and "Reverse the planet" run with the whole table off the screen. At 1024 by 768 and 844
   by 390, "Cascades" runs with the whole chart off it. Should those be covered?
4. **With light forced colors, the chosen buttons are the hardest to read.** The chosen magnet,
   pattern and experiment are pale gold on near white, and look like the disabled "Bring back".
