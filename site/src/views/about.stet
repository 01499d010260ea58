// The dialog that explains the table.
import widgets/dialog { Dialog }
import ../rules/flocks { leeway }

pub view About(on.close) {
  <Dialog aria-label="How it works" class="about" on.close={on.close()}>
    <h2 tabindex="-1" autofocus>"How it works"</h2>
    <p>
      "Each pigeon is a compass needle, and its red beak is the north end. It never leaves its pin. "
      "It only turns, toward the sum of four fields there: your magnets', the planet's, its "
      "neighbors' and the iron's. North is to the right, and a storm scrambles the planet's field."
    </p>
    <h3>"Flocks"</h3>
    <p>
      "A flock spreads from a leader, neighbor by neighbor, through the birds that face within "
      "{leeway}° of that leader. Its ground takes the rim's color for the way that it faces. Every "
      "bird is in exactly one flock, and a flock of one is paler. A spiral marks a whirlpool."
    </p>
    <h3>"Cascades"</h3>
    <p>
      "The tabletop is inlaid with patches of iron, whose grain shows as fine scratches. A bird "
      "likes to lie along the grain, either way round. So when the planet reverses, a patch holds "
      "out until one bird gives way and drags the rest with it. That's a step on the chart, and the "
      "red number is how many birds flipped. Real iron does this too: it's called the Barkhausen "
      "effect, and the loop is called hysteresis."
    </p>
    <h3>"Left magnets"</h3>
    <p>
      "Press “Leave a magnet”, and your next press or drag leaves one where you let go. The table "
      "holds six, if they aren't too close together. Each pulls as if you were pressing it there. "
      "Drag one to move it, or let go beyond the rim to remove it."
    </p>
    <p>
      "“Bring back” undoes the latest removal: one magnet, or all those cleared by “Clear magnets” "
      "or by one of “Things to try”. Each returns just as it last lay, and any that you've left "
      "since then stay. Removing only the poles of “Two poles” never forgets your own magnets."
    </p>
    <p>
      "One that has no room waits. If another is too close, move that one and press again. If the "
      "table is full, moving won't help, but removing a pole of “Two poles” makes room for one of "
      "yours. Removing one of your own magnets forgets those that wait."
    </p>
    <p>
      "Cascades count around a magnet that lies still, but not while you're handling one. Reverse "
      "the planet, leave a magnet and reverse it again: the earlier loop stays as a faint line, so "
      "you can see what changed."
    </p>
    <h3>"Without a mouse"</h3>
    <p>
      "Tab to the table. The arrow keys move the magnet, " <kbd>"Space"</kbd>
      " presses it down or lifts it, and " <kbd>"Esc"</kbd> " puts it away. " <kbd>"Enter"</kbd>
      " leaves a magnet, picks one up or puts it down. While you're carrying one, "
      <kbd>"Delete"</kbd> " removes it, and " <kbd>"Esc"</kbd> " sends it back."
    </p>
    <button class="primary" on.click={on.close()}>"Back to the birds"</button>
  </Dialog>
}
