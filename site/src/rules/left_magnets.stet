// The magnets that have been left on the table.
import ./magnet { Magnet }
import ./pattern { table_radius }
import ./vector { Vector }

const most_magnets = 6
const least_gap = table_radius / 5.0

// The arrow keys stop the hand at the rim, give or take a rounding error, and that's on the table.
const furthest_out = table_radius + 1e-9

// A left magnet stands on a round base of this size, so no two ever overlap.
pub const base_radius = 39.0

pub type Refusal = too_many | off_the_table | too_close

// `before` is how the magnets lay when this one was picked up, and `number` is its position there.
pub data Carry { magnet: Magnet, before: List<Magnet>, number: Int }

pub type LeftMagnets {
  pub readonly lying: List<Magnet>,
  pub readonly carry: Carry? = none,
  // The magnets of the remembered removal that haven't come back yet, each as it last lay.
  pub readonly removed: List<Magnet> = [],
}
  claim is_allowed(@lying)
  claim every magnet in @removed { is_on_table(magnet.place) and magnet.strength == 1.0 }
  // Leaving and moving magnets never forgets a removal.
  claim every method except [remove_carried, clear, bring_back] {
    identical(@removed, old @removed)
  }
  // A person's own magnets are only ever forgotten when another of their own is removed.
  claim every method except [bring_back] {
    if own_count(old @removed) > 0 and own_count(all_of(self)) >= own_count(all_of(old self)) {
      identical(@removed, old @removed)
    }
  }
  // A carried magnet is one that lay there, and lies there no more. It can always go back.
  claim if @carry is some(carry) {
    is_allowed(carry.before)
      and 0 <= carry.number < carry.before.size
      and identical(@lying[..], carry.before[..carry.number] + carry.before[carry.number + 1..])
      and carry.magnet.kind == carry.before[carry.number].kind
      and carry.magnet.is_pole == carry.before[carry.number].is_pole
      and carry.magnet.strength == 1.0
  }

// There are six at most. Each is on the table, as strong as a pressed one, and clear of the others.
spec fn is_allowed(magnets: [Magnet]) -> Bool {
  magnets.size <= 6
    and (every magnet in magnets { is_on_table(magnet.place) and magnet.strength == 1.0 })
    and every later in 0..magnets.size {
      every earlier in 0..later { are_apart(magnets[earlier].place, magnets[later].place) }
    }
}

// Each magnet as it is now, whether it's lying or carried.
pub spec fn all_of(left: LeftMagnets) -> [Magnet] {
  if left.carry is some(carry) { left.lying + [carry.magnet] } else { left.lying }
}

spec fn own_count(magnets: [Magnet]) -> Int { magnets.count(magnet => not magnet.is_pole) }

pub fn LeftMagnets.new() -> LeftMagnets {
  claim all_of(result).is_empty() and result.removed.is_empty()

  LeftMagnets { lying: [] }
}

pub fn is_on_table(place: Vector) -> Bool {
  claim result == (place.length() <= 410.0 + 1e-9)

  place.length() <= furthest_out
}

fn are_apart(a: Vector, b: Vector) -> Bool {
  claim result == (a.distance_to(b) >= 82.0)

  a.distance_to(b) >= least_gap
}

// The result is none if the magnet was left.
pub fn LeftMagnets.leave(edit self, magnet: Magnet) -> Refusal? {
  require @carry is none
  claim @carry is none

  // It's refused only if it would break one of the rules.
  spec has_room = every other in old @lying { are_apart(other.place, magnet.place) }
  claim (result is none) == (old @lying.size < 6 and is_on_table(magnet.place) and has_room)

  // It keeps its kind, its place and the way that it points, and the others stay as they were.
  claim if result is none {
    identical(@lying, old @lying + [Magnet { ..magnet, strength: 1.0 }])
  } else {
    identical(self, old self)
  }

  if @lying.size == most_magnets { return :too_many }
  if not is_on_table(magnet.place) { return :off_the_table }
  if not @lying.all(other => are_apart(other.place, magnet.place)) { return :too_close }
  @lying.push(Magnet { ..magnet, strength: 1.0 })
  none
}

// Picks up the magnet whose base covers this place, if there is one.
pub fn LeftMagnets.pick_up(edit self, place: Vector) {
  require @carry is none
  claim if @carry is some(carry) {
    identical(carry.before, old @lying)
      and identical(carry.magnet, carry.before[carry.number])
      and carry.magnet.place.distance_to(place) <= base_radius
  } else {
    identical(self, old self)
      and not any magnet in @lying { magnet.place.distance_to(place) <= base_radius }
  }

  number = @lying.find_where(magnet => magnet.place.distance_to(place) <= base_radius) else return
  before = copy @lying
  @carry = Carry { magnet: @lying.remove(number), before, number }
}

// A carried magnet may pass over the others, and beyond the rim.
pub fn LeftMagnets.carry_to(edit self, place: Vector, along: Vector) {
  claim identical(@lying, old @lying)
  claim old @carry is some(was)
    and identical(@carry, some(Carry { ..was, magnet: Magnet { ..was.magnet, place, along } }))

  edit carry = @carry else panic("no magnet is being carried")
  carry.magnet.place = place
  carry.magnet.along = along
}

// The result is none if the carried magnet now lies where it was carried to.
pub fn LeftMagnets.put_down(edit self) -> Refusal? {
  // It's never lost or doubled: it lies in its new place, or else everything is as it was.
  claim @carry is none
    and old @carry is some(was)
    and if result is none {
      identical(@lying[..], all_of(old self))
    } else {
      identical(@lying, was.before)
    }

  // Neither its own old place nor a full table is a reason to refuse it.
  claim old @carry is some(was)
    and (result is none)
      == (is_on_table(was.magnet.place)
        and every other in old @lying { are_apart(other.place, was.magnet.place) })

  carry = @carry.take() else panic("no magnet is being carried")
  refusal = @leave(carry.magnet)
  if refusal is not none { @lying = carry.before }
  refusal
}

pub fn LeftMagnets.put_back(edit self) {
  claim @carry is none and old @carry is some(was) and identical(@lying, was.before)

  carry = @carry.take() else panic("no magnet is being carried")
  @lying = carry.before
}

pub fn LeftMagnets.remove_carried(edit self) {
  claim @carry is none and identical(@lying, old @lying)

  // It's remembered as it lay before it was picked up, wherever it has been carried since.
  claim old @carry is some(was)
    and if was.magnet.is_pole and own_count(old @removed) > 0 {
      identical(@removed, old @removed)
    } else {
      identical(@removed[..], [was.before[was.number]])
    }

  carry = @carry.take() else panic("no magnet is being carried")
  remember([carry.before[carry.number]], edit @removed)
}

pub fn LeftMagnets.clear(edit self) {
  require @carry is none
  claim all_of(self).is_empty()

  // Clearing an empty table isn't a removal.
  spec is_outranked = own_count(old @lying) == 0 and own_count(old @removed) > 0
  claim identical(
    @removed,
    if old @lying.is_empty() or is_outranked { old @removed } else { old @lying },
  )

  if not @lying.is_empty() { remember(replace(edit @lying, []), edit @removed) }
}

// A removal replaces the one before it, unless that would forget a person's own magnet for the sake
// of mere poles.
fn remember(take removal: List<Magnet>, edit removed: List<Magnet>) {
  if removal.any(magnet => not magnet.is_pole) or removed.all(magnet => magnet.is_pole) {
    removed = removal
  }
}

// Brings back each removed magnet that there's room for, and goes on remembering the others. The
// result is none if they all came back.
pub fn LeftMagnets.bring_back(edit self) -> Refusal? {
  require @carry is none
  claim @carry is none and (result is none) == @removed.is_empty()

  // No magnet that was lying on the table is moved or removed.
  spec stayed = old @lying.size
  claim @lying.size >= stayed and identical(@lying[..stayed], old @lying[..])

  // Each removed magnet is back exactly as it lay, or else still remembered, and never both.
  claim is_permutation(@lying[stayed..] + @removed, old @removed)

  // One stays away only if it would be a seventh, or too close to another.
  claim every magnet in @removed {
    @lying.size == 6 or any other in @lying { not are_apart(other.place, magnet.place) }
  }

  // If there's room for them all, they all come back, in the order that they lay.
  spec all = old @lying + old @removed
  claim if is_allowed(all) { identical(@lying[..], all) }

  var refusal: Refusal? = none
  for done, magnet in replace(edit @removed, []) {
    invariant if is_allowed(all) { identical(@lying[..], all[..stayed + done]) }

    if @leave(magnet) is some(reason) {
      refusal = reason
      @removed.push(magnet)
    }
  }

  refusal
}

// Clearing the table and bringing the magnets back leaves it just as it was, to the last digit.
pub proof fn clearing_is_undone(left: LeftMagnets) {
  require left.carry is none and not left.lying.is_empty()

  // Poles alone give way to a person's own magnets that are waiting.
  require own_count(left.lying) > 0 or own_count(left.removed) == 0
  claim identical(cleared_and_brought_back(left), left.lying)
}

spec fn cleared_and_brought_back(left: LeftMagnets) -> [Magnet] {
  var later = left
  later.clear()
  _ = later.bring_back()
  later.lying
}

// Whether the same magnets lie the same way in both, in any order. A carried one counts as lying
// where it was picked up.
pub fn LeftMagnets.is_arranged_as(self, other: LeftMagnets) -> Bool {
  (ours, theirs) = (@as_last_laid(), other.as_last_laid())
  ours.size == theirs.size and ours.all(magnet => theirs.has(magnet))
}

fn LeftMagnets.as_last_laid(self) -> [Magnet] {
  if @carry is some(carry) { carry.before } else { @lying }
}

// The field of all these magnets together with the one that's `held`.
pub fn LeftMagnets.field_with(self, held: Magnet, place: Vector) -> Vector {
  claim identical(result, total_field(held, all_of(self), place))

  var field = held.field_at(place)
  for done, magnet in @lying {
    invariant identical(field, total_field(held, @lying[..done], place))

    field += magnet.field_at(place)
  }

  if @carry is some(carry) {
    // The sum so far has every magnet but this one.
    prove identical(all_of(self)[..@lying.size], @lying[..])
    field += carry.magnet.field_at(place)
  }

  field
}

// Every magnet counts once. With no others, this is the held magnet's field to the last digit.
pub spec fn total_field(held: Magnet, others: [Magnet], place: Vector) -> Vector {
  last = others.last() else return held.field_at(place)
  total_field(held, others[..others.size - 1], place) + last.field_at(place)
}
