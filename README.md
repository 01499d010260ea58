# A Table of Compass Pigeons

This web page is a toy for people who love magnets. It shows a round table of about 300 pigeons,
each a compass needle on a pin. They feel your magnet, the planet and each other, and so they form
flocks, ripples, whirlpools and sudden cascades. Nothing is saved.

The page is made of HTML and SVG, and written in Stet. Stet's pages are experimental, and this one
has only been tried in Chromium.

## Running it

    stet run --watch    # serves it at http://127.0.0.1:8080, and needs Node 22.15 or later
    stet prove          # proves the claims
    stet test           # runs the tests, some of them in Chromium
    stet release        # writes the site to site/dist

Open the page, press **Cascades**, and keep the mouse off the table. The planet's field swings south
and back north, and patches of birds hold out and then flip together. Within a minute the chart has
a stepped loop, whose red numbers count the birds in each flip: 88, 58, 94 and 48, twice.

## Using it

North is to the right, so that the pigeons mostly stand upright.

- **The hand** is the place where you hold your magnet. Drag across the birds to press the magnet
  down, or hover to hold it high, where it's weak. With the keyboard, Tab to the table: the arrows
  move the hand, Space presses the magnet, and Esc puts it away. Even the quickest tap lasts a tenth
  of a second. However the opening demonstration ends, the keys start from the middle, unless you've
  moved the hand yourself.
- **Pressing on a bird** rings it, and shows each of the fields at its pin. Handling left magnets
  doesn't move the ring.
- **A left magnet** is one that you've left lying on the table. You can carry it elsewhere, remove
  it and bring it back.
- **The birds' temper** is set by two sliders. *Conformity* is how much they copy their neighbors,
  and *Stubbornness* is how hard the iron in the tabletop holds them.
- **Reverse the planet** starts a *reversal*, which draws a loop on the chart in about a minute.
- **Things to try** has four *experiments*. Each clears the left magnets and sets the table up
  afresh. One of them, "Two poles", lays two magnets, which are called *poles*. Any other left
  magnet is *your own*.
- You can also choose among five patterns of pins, lay a new table, raise a storm and turn on
  chimes. Those keep the left magnets, and so does a change of temper.

## Its rules, and how each is checked

What's marked as proved holds for every input. Everything else here is only tested. The proofs cover
the code in site/src/rules/, and don't rule out a panic there. It's only tested that the page gives
that code the right birds, magnets and forces, and that it draws the answers. The formula for a
distance and the finding of whirlpools are only tested too. Nothing checks how the chimes sound, and
no screen reader has been tried.

### The birds

**Each bird turns according to the combined field at its own pin, and never leaves it.** Time moves
in steps, 120 to the second. The field has four parts, and is a toy and not an exact model.

1. The magnets' part comes from the one in your hand and those that you've left.
2. The planet's part leans east by less than a thousandth of a degree, so birds that have lined up
   perfectly with north still topple to the south, and the other way round.
3. The neighbors' part comes from the birds whose cells share a side with this one's. A pin's cell
   is the part of the table that's nearest to it. At 0% conformity their fields have the shape of a
   real needle's, and at 100% a bird simply copies them.
4. The iron's part holds a bird along the grain of its patch. At 0% stubbornness it's gone.

How it's checked:

- It's proved that a step moves no pin, and leaves exactly one bird on each. It turns every bird by
  the sum of the four parts at that bird's pin, as they were before any bird moved.
- It's proved that a bird's spin answers only to the sideways part of that field, and that its
  heading moves by its spin. A bird that's pulled to one side spins to that side, unless it was
  already turning the other way. A moving bird slows down unless it's pulled onward, and only a pull
  the other way can turn it back. With no pull, a still bird doesn't start. What's said of spinning
  covers spins and pulls from a billionth to 10,000, in radians a second and in the planet's full
  strength.
- It's proved that only a step can turn a table's birds, even in code that's added later, and the
  compiler checks that only the frame loop takes one. A new table has new birds.
- The four formulas are only tested, the last two against a plain model. So is that the birds settle
  along their fields, and topple when a field turns against them.

### Flocks

**Every bird belongs to exactly one flock, even if it's alone, and neighbors share one only when
their headings nearly agree.** A flock has a leader, since a chain of small turns could otherwise
join birds that face opposite ways. So two neighbors that agree can still be in different flocks.

- It's proved that every bird is in exactly one flock, and within 15° of its leader, so no two in a
  flock are more than 30° apart. A flock is all in one piece, and leaves out a neighbor that agrees
  with its leader only if another flock has already taken that bird.
- It's proved that headings from 0° to 360° are rounded to the nearest degree for this. That they
  stay in that range is only tested.
- It's proved that a bird's neighbors are other birds that have it as a neighbor too, and that two
  birds whose cells each have a side on the other are neighbors. The cells' shapes are only tested,
  against a plain model, in every pattern and on many scatters.

### Rest

**The frame loop stops only when the birds would have stayed still.** They're *at rest* once none
has turned faster than about 0.3° a second for two seconds, and they're also *balanced*: none has a
tenth of a degree left to turn, and they aren't teetering against the field. So neither a pause nor
a slow creep is rest. Birds can rest among left magnets, and any change to those wakes them.

- It's proved that the loop is told to stop just when the birds have been that slow for two seconds,
  with no change to the hand or the controls, and pass the check for balance under the forces of
  that moment. If they fail it, the two seconds can start over.
- That check is an estimate, and is only tested. Tests run on for a minute after the loop would have
  stopped, and no bird may turn by a quarter of a degree. They can miss a fainter drift.
- It's only tested that the page obeys, that each control wakes it, and that it never stops with a
  reversal, a storm or a magnet still on the move.

### Left magnets

**Leaving one.** "Leave a magnet" makes the next press or drag, or a press by Space, leave one of
the chosen kind where it's let go. It's good for one try, even if that's refused, but a cancelled
touch doesn't use it up. Nothing is picked up while it's on, and Esc or the button again cancels it.
Without it, Enter leaves a magnet at the hand, and Space only presses, even over a left one. A comb
keeps the way that it pointed.

**Carrying one.** Press on a left magnet, or press Enter over it, to pick it up. It takes the place
of the hand's magnet and may pass over the others, and a comb swings to point the way that it's
carried. Letting go, or Enter, puts it down. If its new place is refused, or the carry is
interrupted by Esc, a cancelled touch or lost focus, it goes back as it was.

**Removing one.** A carried magnet fades once its center is on the brass or beyond, and letting go
there removes it. Delete or Backspace removes only a carried one, and Enter never does. "Clear
magnets" removes them all.

**The table holds six at most,** with their centers inside the rim, or right on its inner edge, and
at least a fifth of the table's radius apart. Anything else is refused, and a status line says why.

**Every magnet counts exactly once, from where it is now.** A left or carried magnet pulls exactly
as the same magnet pressed there does, and their fields add to the hand's.

- It's proved that the lying magnets keep all three limits, even in code that's added later, and
  that a carried one counts toward the six. A magnet is refused only if it would break one of them.
- It's proved that a carry never doubles a magnet, changes its kind or, unless you remove it, loses
  it. Putting it down lays it where it was carried to and moves no other, or else restores them all
  exactly. Putting it back always restores them.
- It's proved that the magnets' part of the field is the sum of the hand's, each lying magnet's and
  the carried one's, and that every left magnet is at a pressed one's strength. With none left, that
  part is the hand's field to the last digit.
- It's only tested what each press, key and interruption does, which reason is given for a refusal,
  and that no carry is stranded. So is that the hand's own magnet stops pulling as it's left, and
  while another is carried.

### "Bring back"

**"Bring back" undoes the remembered removal, and never moves or removes a magnet that's lying on
the table.** It's disabled when nothing is remembered.

1. One removal is remembered, whether it was of one magnet or of all those cleared by "Clear
   magnets" or an experiment. A carried magnet is remembered as it lay before it was picked up.
2. Each removal replaces the one before, except that removing only poles never forgets a magnet of
   your own. A pole is still a pole after it's moved or brought back. Nothing else makes it forget:
   not clearing an empty table, leaving or moving a magnet, a carry that goes back, or a new table.
3. A magnet comes back exactly as it last lay, with the same place, kind, direction and pull. One
   that's being carried goes back first.
4. The table's limits win. Those that fit come back in the order that they were laid, the others
   *wait* in memory, and the status line says why. Moving a magnet that's too close makes room, and
   so does removing a pole for one of your own. Removing one of your own forgets those that wait.
5. Bringing a magnet back counts as leaving it, for the birds, the cascades and the lit experiment.
   A press that brings none back doesn't. The chosen kind, the ring, the pins and the temper stay.

How it's checked:

- It's proved that removing a carried magnet and clearing remember just what 1 and 2 say, and that
  leaving or moving one forgets nothing. Even a method that's added to the left magnets later can't
  forget one of yours, unless it removes another of yours.
- It's proved that bringing back leaves every lying magnet as it was, and that each remembered one
  either comes back exactly or still waits, and never both. One waits only if it would be a seventh,
  or too close to another. If there's room for them all, they all come back, in their order.
- The rest is only tested. That includes which control does what, which magnets count as poles, and
  that the earliest come first when there's room for only some.

### Cascades

**A cascade is a burst of flapping in which at least five birds flip, and its number is those
birds.** A burst begins when some bird turns faster than 4 radians (about 230°) a second, and ends
once none has for a sixth of a second. A bird has flipped if it ends the burst more than 90° from
where it began, so a slow flip is no cascade. Three kinds of burst are set aside:

1. One that a pressed magnet or a storm takes part in.
2. One that's under way while a left magnet is *handled*, which means left, carried, removed or
   brought back, or that begins within a second afterward.
3. One that begins while a new table is *settling*, even if it ends afterward.

Every other burst counts, including a storm's aftershock, one around a magnet that lies still, and
one that ends just after a reversal.

A table is new when the page opens, and whenever a pattern, an experiment or "New table" lays one.
It's settling until its birds first come to rest, or until the planet's field is changed by its
slider or by a reversal. Nothing else ends the settling: not a magnet, a storm, the temper, or the
field that an experiment starts with. It has no time limit, though with almost no iron a table can
creep for many minutes.

- It's proved that every cascade is recorded with the right number as it ends, unless it's set
  aside, and that nothing else is ever recorded. The second and third kinds are set aside, given
  what the page reports, and clearing the chart doesn't undo that.
- It's proved that the birds' first rest is judged as it is for the frame loop, except that using
  the hand or a control doesn't put it off unless the birds move.
- It's proved that the chart keeps the latest 16 at most, and that none of those is bigger than
  "Biggest cascade".
- It's only tested that the page sets aside the first kind, reports each handling, and ends the
  settling at the right moment.

### Reversals, the chart and the experiments

**The last loop that ran to its end stays as a faint line,** as it stood at that end, once another
reversal starts. Starting one clears the rest of the chart, and "Biggest cascade". A stopped
reversal never replaces that loop, and a new table clears it. A reversal slows almost to a stop
while birds are flipping, which keeps the loop's steps upright. Handling magnets doesn't stop it.

**No red number covers another.** Each stands beside its step on the loop, with room for a wide
font. One that would cover another takes the nearest free place inside the chart, and the older ones
choose first. They're drawn over the chart's dot.

**An experiment is lit from when it's chosen until the pins, temper or left magnets are changed.**
"New table" lays new pins, so it puts the light out. A refusal doesn't, and nor does a carry that
goes back or never moves.

- It's checked on every call that each number gets a box inside the chart, and that no two overlap.
  It's proved that no other answer gets past that check. With no room, the code would panic.
- The rest is only tested, including that there's room for all 16 numbers, that one is shifted only
  when it has to be, and that the text fits its box, in Chromium with one font.

### Phones and small windows

**Scrolling, or touching blank space, never changes the birds or the magnets.** On an upright phone
the controls scroll behind the table, where they neither show nor answer to a finger or a mouse, and
Tab brings each one back into view. A press has to begin on the table or its rim. A finger sets a
slider only once it lifts or goes sideways, so a swipe that scrolls leaves it alone. As on any page,
the browser still gives a tap that only just misses a control in sight to that control.

**Starting a reversal brings the whole table and the whole chart into sight.** The page scrolls half
a second later, so that a double click lands on one button. A refusal's line lies on the table,
which stays in sight however the page is scrolled. This covers upright windows from 320 by 550 to
600 by 900, and sideways ones from 740 by 360 up. In others, such as an upright tablet's, the table,
the chart or a refusal can be off the screen.

- All of this is only tested, in Chromium, at twenty sizes that include the corners of both ranges.
  Upright windows over 900 high aren't tested for it. The tests check that the table's backdrop
  spans the window, but not its color.

## Known limits

- A pole that's carried away and back to the same place can put out "Two poles".
- Long sweeping during a reversal, like many storms, can erase the start of its loop, and so of the
  faint line that it leaves.
- A loop with over 16 cascades loses its first numbers, which may include its biggest.
- At 100% stubbornness the field doesn't turn every bird north, so two loops can differ with nothing
  changed.
- If the table is full of your own magnets, those that wait can't come back.
- A review found the chosen buttons hard to read in light forced colors.

## The code

The code is in site/src. No entry here calls one above it.

| Where | What it has |
|-|-|
| app.stet and views/ | These draw the table and the panels. chimes.stet has the sound. |
| input.stet | This says what each move of the pointer and each key means. |
| controls.stet | This has the buttons that lay a table or reverse the planet. |
| handling.stet | This leaves, carries, clears and brings back magnets, and keeps the last refusal. |
| demo.stet | This plays the opening demonstration. |
| world.stet | This has the table's state and the frame loop. Other files change the left magnets only through its `handle_left`. |
| grip.stet | This keeps where the hand is, and how it holds the magnet. |
| rules/ | These have no vars or views, and hold all that's proved. Start at tabletop.stet, flocks.stet and left_magnets.stet. |

A file's tests lie beside it. Page tests of a topic that spans several files, such as carrying or
settling, are in tests/, and their helpers are in tests/helpers/.

Of Stet's parts, the page uses the look, the icons and the dialog. It leaves out extra/zoomable,
since a drag on the table has to move the magnet, and widgets/shortcuts, since the only keys belong
to the table while it has the focus. It leaves out widgets/tabs too, since its rows of choices
change a setting and don't switch panels. Refusals don't use widgets/toasts, whose corner of the
window has the close-up's "Magnet" row on a laptop, and the controls on a phone.
