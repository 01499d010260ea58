// Sorts the birds into flocks.
//
// Joining every two neighbors that agree wouldn't do: a chain of small turns can go right round a
// whirlpool, and put birds that face opposite ways in one flock. So a flock has a leader, and grows
// from neighbor to neighbor through the birds that agree with that leader.
import ./bearing { Bearing, gap }

// A bird follows a leader whose bearing is within this many degrees of its own.
pub const leeway = 15

// `members` begins with the leader.
pub data Flock { leader: Int, members: List<Int> }

// `flock_of` has each bird's position in `all`.
pub data Flocks { all: List<Flock>, flock_of: List<Int> }

// This stands in `flock_of` for a bird that no flock has taken yet.
const unclaimed = -1

// Birds are numbered by their positions in `bearings` and in `neighbors`.
pub fn Flocks.of(bearings: [Bearing], neighbors: [List<Int>]) -> Flocks {
  require neighbors.size == bearings.size

  // Every bird is in exactly one flock, which is the one that `flock_of` names.
  claim result.flock_of.size == bearings.size
  claim every bird, own in result.flock_of {
    0 <= own < result.all.size
      and every i, flock in result.all { flock.members.has(bird) == (i == own) }
  }

  claim every flock in result.all { is_sound(flock, bearings, neighbors) }

  // However large a flock is, no two of its birds are more than 30 degrees apart.
  claim every flock in result.all {
    every a in flock.members {
      every b in flock.members { gap(bearings[a], bearings[b]) <= 30 }
    }
  }

  // A flock leaves out a neighbor that agrees with its leader only if an earlier flock took it. So
  // the rules above can't be met just by leaving every bird alone.
  claim every i, flock in result.all {
    every bird in flock.members {
      every other in neighbors[bird] {
        if follows(other, flock.leader, bearings) { result.flock_of[other] <= i }
      }
    }
  }

  var all = List<Flock>()
  var flock_of = List.filled(bearings.size, unclaimed)
  for leader in steadiest_first(bearings, neighbors) {
    invariant every flock in all { is_sound(flock, bearings, neighbors) }
    invariant every i, flock in all {
      is_complete(flock.members, flock.leader, i, bearings, neighbors, flock_of)
    }

    if flock_of[leader] == unclaimed {
      all.push(gather(leader, all.size, bearings, neighbors, edit flock_of))
    }
  }

  Flocks { all, flock_of }
}

pub fn Flock.is_alone(self) -> Bool { @members.size == 1 }

pub fn Flocks.largest_size(self) -> Int { @all.map(flock => flock.members.size).max() else 0 }

// The birds that differ least from their neighbors get the first chance to lead. They stand in the
// middles of their patches, so the flocks' borders fall where the headings change.
fn steadiest_first(bearings: [Bearing], neighbors: [List<Int>]) -> List<Int> {
  claim every bird in 0..bearings.size { result.has(bird) }

  unrest = List.filled_by(bearings.size, bird => {
    around = neighbors[bird]
    10 * around.sum(other => gap(bearings[bird], bearings[other])) / max(around.size, 1)
  })

  List.filled_by(bearings.size, bird => bird).sorted_by(bird => unrest[bird])
}

// Builds the flock that `leader` leads, and marks its birds with `number` in `flock_of`.
fn gather(
  leader: Int,
  number: Int,
  bearings: [Bearing],
  neighbors: [List<Int>],
  edit flock_of: List<Int>,
) -> Flock {
  proved require flock_of.size == bearings.size and 0 <= leader < flock_of.size
  proved require flock_of[leader] == unclaimed
  proved require number >= 0 and every own in flock_of { unclaimed <= own < number }
  claim result.leader == leader and is_sound(result, bearings, neighbors)
  claim is_marked(result.members, number, flock_of)
  claim is_complete(result.members, leader, number, bearings, neighbors, flock_of)
  claim only_takes_unclaimed(old flock_of, flock_of, number)

  var members: List<Int> = [leader]
  flock_of[leader] = number
  var visited = 0
  while visited < members.size {
    invariant has_grown_soundly(members, leader, bearings, neighbors)
    invariant only_takes_unclaimed(old flock_of, flock_of, number)

    bird = members[visited]
    for done, other in neighbors[bird] {
      invariant has_grown_soundly(members, leader, bearings, neighbors)
      invariant is_marked(members, number, flock_of)
      invariant is_complete(members[..visited], leader, number, bearings, neighbors, flock_of)
      invariant every seen in neighbors[bird][..done] {
        0 <= seen < flock_of.size
          and if follows(seen, leader, bearings) { flock_of[seen] != unclaimed }
      }

      if flock_of[other] == unclaimed and gap(bearings[leader], bearings[other]) <= leeway {
        flock_of[other] = number
        members.push(other)
      }
    }

    visited += 1
  }

  Flock { leader, members }
}

spec fn follows(bird: Int, leader: Int, bearings: [Bearing]) -> Bool {
  0 <= bird < bearings.size
    and 0 <= leader < bearings.size
    and gap(bearings[leader], bearings[bird]) <= 15
}

spec fn is_beside(bird: Int, other: Int, neighbors: [List<Int>]) -> Bool {
  0 <= bird < neighbors.size and neighbors[bird].has(other)
}

spec fn is_sound(flock: Flock, bearings: [Bearing], neighbors: [List<Int>]) -> Bool {
  has_grown_soundly(flock.members, flock.leader, bearings, neighbors)
}

// A flock lists each of its birds once. They all agree with the leader, and each of the others is a
// neighbor of one that's listed before it, so the flock is all in one piece.
spec fn has_grown_soundly(
  members: [Int],
  leader: Int,
  bearings: [Bearing],
  neighbors: [List<Int>],
) -> Bool {
  members.size > 0
    and members[0] == leader
    and (every bird in members { follows(bird, leader, bearings) })
    and (every i in 0..members.size {
      every j in 0..i { members[j] != members[i] }
    })
    and (every i in 1..members.size {
      any j in 0..i { is_beside(members[j], members[i], neighbors) }
    })
}

spec fn is_marked(members: [Int], number: Int, flock_of: [Int]) -> Bool {
  every bird, own in flock_of { members.has(bird) == (own == number) }
}

// Any neighbor of these birds that agrees with the leader is in this flock or in an earlier one.
spec fn is_complete(
  members: [Int],
  leader: Int,
  number: Int,
  bearings: [Bearing],
  neighbors: [List<Int>],
  flock_of: [Int],
) -> Bool {
  every bird in members {
    every other in neighbors[bird] {
      if follows(other, leader, bearings) { 0 <= flock_of[other] <= number }
    }
  }
}

spec fn only_takes_unclaimed(before: [Int], after: [Int], number: Int) -> Bool {
  after.size == before.size and every bird, own in before {
    after[bird] == own or (own == unclaimed and after[bird] == number)
  }
}
