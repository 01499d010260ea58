# A Table of Compass Pigeons

A round table of about 300 pigeons, each a compass needle on a pin. They feel your magnet, the
planet and each other, and so they form flocks, ripples, whirlpools and sudden cascades. It's a page
of HTML and SVG, written in Stet. Stet's pages are experimental, and this one has only been tried in
Chromium.

    stet run --watch    # serves it at http://127.0.0.1:8080, and needs Node 22.15 or later
    stet prove          # proves the claims
    stet test           # runs the tests, some of them in Chromium
    stet release        # writes the site to site/dist

## Using it

- **Drag a magnet** across the birds. A mouse that only hovers holds it high, and weak. With the
  keyboard, Tab to the table: the arrows move the magnet, Space presses it, and Esc puts it away.
  Even the quickest tap presses it for a tenth of a second. However the opening demonstration ends,
  the keys start from the middle, unless you've moved the magnet yourself.
- **Leave a magnet** makes the next press or drag leave one of the chosen kind where it's let go.
  The button again, or Esc, cancels. Enter on the table leaves one where the hand is. A comb keeps
  the way that it pointed.
- **Press on a left magnet** to pick it up, or press Enter over it. Letting go, or Enter, puts it
  down. Letting go beyond the rim, or Delete, removes it, and **Clear magnets** removes them all.
- **Bring back** undoes the latest removal, whether that was of one magnet, or of all those cleared
  by "Clear magnets" or by one of "Things to try". It's disabled when there's nothing to bring back.
  While it remembers a magnet of your own, it overlooks a removal of just the poles of "Two poles".
- **Reverse the planet** to draw a stepped loop on the chart, which takes about a minute. Each red
  number counts the birds in one cascade. Starting a reversal clears the chart and "Biggest
  cascade", but the last loop that ran to its end stays as a faint line. A stopped reversal never
  replaces that loop, and a new table clears it.
- **Things to try** clears the left magnets, and sets the table up for ripples, whirlpools, cascades
  or two poles. One is lit from when it's chosen until the pins, temper or left magnets are changed.
- **Press on a bird** to ring it, and see each of the fields at its pin. Handling left magnets
  doesn't move the ring.
- You can also choose among five patterns of pins, lay a new table, change the birds' temper, raise
  a storm, and turn on chimes. All of these keep the left magnets.

North is to the right, so that the pigeons mostly stand upright. Nothing is saved.

## Its rules

The proofs cover the rules in site/src/rules/, and don't rule out a panic there. That the page gives
those rules the right birds, magnets and forces is only tested, and so is the formula for a
distance. Time moves in ticks, 120 to the second, which the code calls steps.

**Each bird turns according to the combined field at its own pin, and never leaves it.**

- Proved: a tick moves no pin, and leaves exactly one bird on each. It turns every bird by the
  combined field at that bird's pin, as the field was before any bird moved. That's the sum of all
  four parts: the planet's and the magnets' at that pin's place, the neighbors' and the iron's.
- Proved: a bird's spin answers only to the sideways part of that field, and its heading moves by
  its spin. A bird that's pulled to one side spins to that side, unless it was already turning the
  other way. A moving bird slows down unless it's pulled onward, and only a pull the other way can
  turn it back. With no pull, a still bird doesn't start. What's said of spinning covers spins and
  pulls from a billionth to 10,000, in radians a second and in the planet's full strength.
- Proved: once a table is laid, only a tick can turn its birds, even in code that's added later. The
  compiler checks that only the frame loop runs a tick. The page can still replace a whole table,
  which is how choosing a pattern lays a new one, with new birds.
- Only tested: the formula for each of the four parts, that the birds settle along their fields, and
  that they topple when a field turns against them. The neighbors' and the iron's parts are compared
  with a plain model, on drawn tables.

**Every magnet counts exactly once, from where it is now.** A left or carried magnet pulls exactly
as the same magnet pressed there does, and their fields add to the hand's.

- Proved: the magnets' part of the field at a pin is the sum of the hand's, each lying magnet's and
  the carried one's. A carried magnet isn't also lying where it was, and every left magnet is at a
  pressed one's strength. With none left, that part is the hand's field to the last digit.
- Only tested: that the hand's own magnet stops pulling as it's left, and while another is carried.

**Left magnets are always six or fewer, on the table and far enough apart.** Their centers are
inside the rim, and at least a fifth of the table's radius apart. Anything else is refused, and a
line of text says why.

- Proved: all three limits hold for the magnets that lie there, and a carried one counts toward the
  six. That binds functions that are added later too. A magnet is refused only if it would break one
  of them. A center that's right on the rim's inner edge counts as inside.
- Only tested: which reason is given.

**Moving a magnet never doubles it, changes its kind or, unless you remove it, loses it.** If its
new place is refused, or the carry is interrupted by Esc, a cancelled touch or lost focus, it goes
back as it was.

- Proved: a carried magnet keeps its kind. Putting it down lays it where it was carried to and moves
  no other, or else restores them all exactly. Putting it back always restores them.
- Only tested: which of those each press, key and interruption does, and that no carry is stranded.

**A magnet comes back exactly as it last lay, and "Bring back" never moves or removes one that's
lying on the table.** It has the same place and kind, a comb points as it did there, and so it pulls
as it did. Only one removal is remembered at a time. Clearing an empty table isn't one, and nor is a
carry that goes back, and a new table doesn't forget it. Bringing magnets back is like leaving them
by hand: it wakes the birds, puts out a lit experiment and holds off cascades, and it doesn't stop a
reversal or end the settling. The chosen kind, the ring, the pins and the temper stay.

- Proved: apart from the rule for poles below, removing a carried magnet remembers just that one, as
  it lay before it was picked up, and clearing remembers just those that lay there, unless there
  were none. Either one forgets the removal before it. Leaving or moving a magnet forgets nothing.
- Proved: bringing back leaves every lying magnet as it was. Each remembered one either comes back
  with its place, kind, direction and strength to the last digit, or is still remembered, and never
  both.
- Only tested: which control does which of those, when the button is disabled, that a new table
  forgets nothing, and all that bringing back does to the birds, the light and the cascades.

**When there's no room to bring them all back, the table's limits win.** Those that fit come back,
in the order that they were laid. The others stay remembered, with the button still on, and a line
of text says why. Moving a magnet that's too close makes room, and so does removing a pole for one
of your own. Removing one of your own forgets those that wait.

- Proved: one stays away only if it would be a seventh, or too close to another. If there's room for
  them all, they all come back, in their order.
- Only tested: that the earliest come first when there's room for only some.

**Removing only the poles of "Two poles" never forgets a magnet of your own.** While any that you
left yourself is remembered, a removal of just poles, one or both, leaves the memory as it is. Every
other removal replaces it, so poles can be brought back when nothing of yours is remembered. A pole
is still a pole after it's moved or brought back.

- Proved: all of that, for removing a carried magnet and for clearing. Any other method that's added
  to the left magnets later can't forget one of yours either, unless it removes another of yours.
- Only tested: that the two which "Two poles" lays count as poles, and that none which you leave do.

**Scrolling, or touching blank space, never changes the birds or the magnets.** On an upright phone
the controls scroll behind the table. There they neither show nor answer to a finger or a mouse, and
Tab brings each one back into view. A press has to begin on the table or its rim. A swipe that
scrolls leaves alone the slider that it starts on, so a finger sets a slider only once it lifts or
goes sideways.

- Only tested: all of it, in Chromium. The tests check that the table's backdrop spans the window,
  but not its color.
- The browser still gives a tap that only just misses a button or a slider that's in sight to that
  control, as it does on any page.

**Starting a reversal brings the whole table and the whole chart into sight,** whether by "Reverse
the planet" or by "Cascades". The page scrolls half a second later, so that a double click lands on
one button. A refusal's line lies on the table, which stays in sight however the page is scrolled.
This covers upright windows from 320 by 550 to 600 by 900, and sideways ones from 740 by 360 up.

- Not covered: upright windows that are under 320 wide, under 550 high or over 600 wide, such as a
  tablet's, and sideways ones that are under 740 wide or under 360 high. In those the table or the
  chart can be off the screen, and so can a refusal. Upright ones over 900 high aren't tested.
- Only tested: all of it, in Chromium, at twenty sizes that include the corners of both ranges.

**The frame loop stops only when the birds would have stayed still.** The birds are at rest once
none has turned faster than about 0.3° a second for two seconds, and they're also balanced: none has
a tenth of a degree left to turn, and they aren't teetering against the field. So a pause between
two flurries isn't rest, and nor is a slow creep. Birds can rest among left magnets, and any change
to those wakes them.

- Proved: the loop is told to stop just when the birds have been that slow for two seconds, with no
  change to the hand or the controls, and pass the check for balance under the forces of that
  moment. If they fail that check, the two seconds can start over.
- Only tested: the check for balance itself, which is an estimate. Tests run on for a minute after
  the loop would have stopped, and no bird may turn by a quarter of a degree. A fainter drift, which
  would take many minutes to show, can be missed.
- Only tested: that the page obeys, and that each control wakes it. Whenever the loop is stopped in
  a page test, the birds have to be balanced, with no reversal, storm or magnet still on the move.

**Neighbors share a flock only when their headings nearly agree.** Headings are compared in whole
degrees, and 30° is near enough for two neighbors in a flock.

- Proved: every bird in a flock is within 15° of its leader, so no two are more than 30° apart. A
  flock is all in one piece, joined from neighbor to neighbor.
- Proved: a flock leaves out a neighbor that agrees with its leader only if another flock has
  already taken that bird.
- Proved: each bird's own heading is rounded to the nearest degree, if it's from 0° to 360°. That
  headings stay in that range is only tested.
- Proved: whatever the seed, a bird's neighbors are other birds that have it as a neighbor too. Two
  birds whose cells each have a side on the other are always neighbors.
- Only tested: the cells' shapes, and so who neighbors whom. They're compared with a plain model in
  every pattern, and on scatters from drawn seeds.

**Every bird belongs to exactly one flock, even if it's alone.** That's proved.

**A new table's settling is never a cascade.** A table is new when the page opens, and whenever a
pattern, an experiment or "New table" lays one. It's settling until its birds have first all come to
rest, or until the planet's field is changed by its slider or by a reversal, whichever comes first.
That rest includes balance. Nothing else ends the settling: not a magnet, whether it's held or left,
a storm, the birds' temper, or the field that an experiment starts with. It has no time limit,
though with almost no iron a table can creep for many minutes.

- Proved: no cascade is recorded while a table is settling, and a burst that begins then isn't
  recorded even if it ends afterward.
- Proved: the birds' first rest is judged as it is for stopping the frame loop, except that using
  the hand or a control doesn't put it off unless the birds move.
- Only tested: that the page ends the settling at that rest or at a change of the planet's field,
  and at nothing else.

**A cascade's number is the birds that flipped during its burst of flapping.** A slow flip is no
cascade. A storm's aftershock counts, and so does a cascade that ends just after a reversal. A
magnet that lies still is part of the table, so cascades around it count. A burst isn't counted if
it's under way while one is carried, left, removed or brought back, or begins within a second
afterward.

- Proved: a burst begins when some bird turns faster than 4 radians (about 230°) a second, and ends
  once none has for a sixth of a second. It's a cascade if at least five birds end it more than 90°
  from where they began, and its number is exactly those birds. Every cascade is recorded as it
  ends, unless it began during the settling or is set aside, and nothing else is ever recorded.
- Proved: once the page reports that a left magnet was handled, the burst that's under way is set
  aside, and so is one that begins in the next second, even if the chart is cleared.
- Proved: the chart keeps only the latest 16, which can be fewer than one loop has. None of them is
  bigger than "Biggest cascade".
- Only tested: that the page sets aside the bursts that a pressed magnet or a storm takes part in,
  that it reports each handling of a left magnet, and which of the loop's steps a number is beside.

**No red number covers another.** One that would is shifted, and stays inside the chart and near its
step. It takes the nearest free place, and the older numbers choose first.

- Checked on every call: each number gets a box inside the chart, and no two boxes overlap. It's
  proved that no other answer gets past that check. If there were no room, the code would panic.
- Only tested: that there's room for all 16, that a number is shifted only when it has to be, and
  that it stays near its step. So is that the drawn text fits its box, in Chromium with one font.

What the page draws is only tested. Page tests read back the birds, the flocks' ground and borders,
the left magnets, the figures, the chart with its faint line, the lit experiment and the close-up.
Finding whirlpools is only tested. The tests turn the chimes on, but nothing checks how they sound.
Refusals are in a status line, but no screen reader has been tried.

## Where the brief was silent

- **Neighbors** are birds whose cells share a side, where a pin's cell is the part of the table
  that's nearest to it. A bird feels only those. At 0% conformity their fields have the shape of a
  real needle's, and at 100% a bird simply copies them. This is a toy, and not an exact model.
- **The tabletop has patches of iron,** whose field holds a bird along their grain. That's what
  makes a patch stubborn. At 0% stubbornness the iron is gone.
- **The planet's field leans east** by less than a thousandth of a degree, whether it points north
  or south. So birds that have lined up perfectly with one still topple in the other.
- **A flock has a leader,** because a chain of small turns could otherwise join birds that face
  opposite ways. So two neighbors that agree can still fall on either side of a border.
- **A cascade** is a burst of flapping in which at least five birds turn by more than 90°. A burst
  that a pressed magnet or a storm takes part in isn't counted, and nor is one that begins while a
  new table is settling.
- **A reversal** slows almost to a stop while birds are flipping, which keeps its steps upright. The
  faint line is the loop as it stood at its end.
- **"Leave a magnet" is good for one try,** even if that's refused, but a cancelled touch doesn't
  use it up. While it's on, nothing is picked up, and a press by Space leaves a magnet too.
  Otherwise Space only presses the hand's magnet, even over a left one.
- **A carried magnet** takes the place of the hand's, and may pass over the others. A comb swings to
  point the way that it's carried. Letting go removes it once its center is on the brass or beyond,
  where it fades. Enter never removes one, and Delete or Backspace removes only a carried one.
- **An experiment stays lit** through a refusal, or a carry that goes back or never moves.
  "New table" lays new pins, so it puts the light out.
- **"Bring back" during a carry** first sends the carried magnet back. A press that brings none
  back, for want of room, leaves an experiment lit and holds off no cascade. A magnet that's cleared
  in mid-carry is remembered where it lay.
- **Red numbers** are drawn over the chart's dot, since a shifted one can land on it. Each is given
  room for a wide font, so two that nearly touch are parted too.

## Known limits

- A pole that's carried away and back to the same place can put out "Two poles".
- Long sweeping during a reversal, like many storms, can erase the start of its loop, and so of the
  faint line that it leaves.
- A loop with over 16 cascades loses its first numbers, which may include its biggest.
- At 100% stubbornness the field doesn't turn every bird north, so two loops can differ with nothing
  changed.
- If the table is full of your own magnets, those that wait can't come back.
- A review found the chosen buttons hard to read in light forced colors.

## The code

- site/src/rules/ has the physics and the flocks, with no vars or views. Start at tabletop.stet and
  flocks.stet. rest.stet and balance.stet decide when the loop stops, and left_magnets.stet has the
  rules for leaving, carrying and bringing back magnets. labels.stet finds room for the red numbers.
- site/src/world.stet has the state and the frame loop, input.stet has the pointer and the keys, and
  chimes.stet has the sound.
- site/src/views/ has the drawings and the panels.

Of Stet's parts, it uses the look, the icons and the dialog. It leaves out extra/zoomable, since a
drag on the table has to move the magnet, and widgets/shortcuts, since the only keys belong to the
table while it has the focus. It leaves out widgets/tabs too, since its rows of choices change a
setting and don't switch panels. Refusals don't use widgets/toasts, whose corner of the window has
the close-up's "Magnet" row on a laptop, and the controls on a phone.
