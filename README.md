# A Table of Compass Pigeons

A round table of about 300 pigeons, each a compass needle on a pin. They feel your magnet, the
planet and each other, and so they form flocks, ripples, whirlpools and sudden cascades. It's a page
of HTML and SVG, written in Stet. Stet's pages are experimental, and this one has only been tried in
Chromium.

    stet run --watch    # serves it at http://127.0.0.1:8080, and needs Node 22.15 or later
    stet prove          # proves the claims
    stet test           # runs the tests, some of them in Chromium
    stet release        # writes the site to site/dist

## Using it

- **Drag a magnet** across the birds. A mouse that only hovers holds it high, and weak. With the
  keyboard, Tab to the table: the arrows move the magnet, Space presses it, and Esc puts it away.
- **Reverse the planet** to draw a stepped loop on the chart, which takes about a minute. Each red
  number counts the birds in one cascade.
- **Things to try** sets the table up for ripples, whirlpools or cascades. You can also choose among
  five patterns of pins, change the birds' temper, raise a storm, and turn on chimes.
- **Press on a bird** to ring it, and see each of the fields at its pin.

North is to the right, so that the pigeons mostly stand upright. Nothing is saved.

## Its rules

**Each bird turns according to the combined field at its own pin, and never leaves it.**

- Proved: a step moves no pin, and leaves exactly one bird on each. It turns every bird by the
  combined field at that bird's pin, as the field was before any bird moved. No other function can
  change a table. Choosing a pattern lays a new table, with new birds.
- Proved: a still bird that's pulled to one side starts to spin to that side, for any pull from a
  billionth of the planet's strength to a billion times it. With no pull, it doesn't start.
- Only tested: the formulas for the fields, for their sum and for the sideways pull, that a bird's
  heading follows its spin, and that the birds settle along their fields.

**Neighbors share a flock only when their headings nearly agree.** Headings are compared in whole
degrees.

- Proved: every bird in a flock is within 15° of its leader, so no two are more than 30° apart. A
  flock is all in one piece, joined from neighbor to neighbor.
- Proved: a flock leaves out a neighbor that agrees with its leader only if another flock has
  already taken that bird.
- Only tested: finding who neighbors whom, and rounding the headings.

**Every bird belongs to exactly one flock, even if it's alone.** That's proved.

**A new table's settling is never a cascade.** A table is new when the page opens, and whenever a
pattern, an experiment or "New table" lays one. It's settling until its birds have first all come to
rest, or until the planet's field is changed by its slider or by a reversal, whichever comes first.
Nothing else ends the settling: not a magnet, a storm, the birds' temper, or the field that an
experiment starts with. The birds are at rest once none has turned faster than about 0.3° a second
for two seconds, so a pause between two flurries isn't rest.

- Proved: no cascade is recorded while a table is settling, and a burst that begins then isn't
  recorded even if it ends afterward.
- Only tested: when the settling ends, where one burst ends and the next begins, and that a later
  cascade is counted, with the right number of birds.

What the page draws is only tested. Page tests read back the birds, the flocks' ground and borders,
the figures, the chart and the close-up. Finding whirlpools is only tested too. The tests turn the
chimes on, but nothing checks how they sound.

## Where the brief was silent

- **Neighbors** are birds whose cells share a side, where a pin's cell is the part of the table
  that's nearest to it. A bird feels only those. At 0% conformity their fields have the shape of a
  real needle's, and at 100% a bird simply copies them. This is a toy, and not an exact model.
- **The tabletop has patches of iron,** whose field holds a bird along their grain. That's what
  makes a patch stubborn. At 0% stubbornness the iron is gone.
- **A flock has a leader,** because a chain of small turns could otherwise join birds that face
  opposite ways. So two neighbors that agree can still fall on either side of a border.
- **A cascade** is a burst of flapping in which at least five birds turn by more than 90°. A burst
  that a pressed magnet or a storm takes part in isn't counted, and nor is one that begins while a
  new table is settling.
- **A reversal** slows almost to a stop while birds are flipping, which keeps its steps upright.

## The code

- site/src/rules/ has the physics and the flocks, with no vars or views. Start at tabletop.stet and
  flocks.stet.
- site/src/world.stet has the state and the frame loop, input.stet has the pointer and the keys, and
  chimes.stet has the sound.
- site/src/views/ has the drawings and the panels.

Of Stet's parts, it uses the look, the icons and the dialog. It leaves out extra/zoomable, since a
drag on the table has to move the magnet, and widgets/shortcuts, since the only keys belong to the
table while it has the focus. It leaves out widgets/tabs too, since its rows of choices change a
setting and don't switch panels.
