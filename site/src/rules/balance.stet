// Tells birds that have found their balance from birds that are only slow. A patch can creep for a
// minute, or teeter against the field, and then flip.
//
// Near a balance, the birds act as if they were joined by springs. So this measures the springs,
// and works out how much further they would turn each bird.
import ./bird { Bird }
import ./field { Field, Forces }
import ./tabletop { Tabletop }

// A bird is drawn to the nearest half a degree, so this many degrees would hardly ever show.
const most_turn_left = 0.1

// The springs are measured by turning a bird this many radians each way.
const nudge = 1e-5

// With no iron and no planet, copycats are as happy facing one way as another. A spring this weak
// settles that, and hides only a drift that would take minutes to show.
const faint_spring = 1e-4

// Whether the birds would stay where they are, if they were still and the forces didn't change.
// This costs as much as dozens of steps.
pub fn is_balanced(top: Tabletop, forces: Forces) -> Bool {
  pulls = List.filled_by(top.birds.size, pin => pull_at(pin, top.birds, top, forces))
  turns = turns_to_balance(springs(top, forces), pulls) else return false
  turns.all(turn => turn.abs().to_degrees() < most_turn_left)
}

// The sideways pull at a pin, if the table had these birds.
fn pull_at(pin: Int, birds: [Bird], top: Tabletop, forces: Forces) -> F64 {
  birds[pin].facing().cross(Field.at(top.layout.pins[pin], birds[pin], birds, forces).combined())
}

// Each bird has a row, which says how fast the pull on every bird falls as that one turns.
fn springs(top: Tabletop, forces: Forces) -> List<List<F64>> {
  var rows = List<List<F64>>(), birds = copy top.birds
  for own, neighbors in top.layout.neighbors() {
    var row = List.filled(birds.size, 0.0)
    row[own] = faint_spring
    for turn in [nudge, -nudge] {
      birds[own].heading = top.birds[own].heading + turn
      for pin in neighbors + [own] { row[pin] -= pull_at(pin, birds, top, forces) / (2.0 * turn) }
    }

    birds[own] = top.birds[own]
    rows.push(row)
  }

  rows
}

// The turns at which the springs would cancel the pulls, or none if some way of turning only leads
// the birds further off. This is Gaussian elimination. Two birds pull equally on each other, so
// only the entries from the diagonal onward are used.
fn turns_to_balance(take rows: List<List<F64>>, take pulls: List<F64>) -> List<F64>? {
  size = pulls.size
  for k in 0..size {
    row = copy rows[k]
    if row[k] <= 0.0 { return none }
    for i in k + 1..size {
      if row[i] == 0.0 { continue }
      share = row[i] / row[k]
      edit later = rows[i]
      for j in i..size { later[j] -= share * row[j] }
      pulls[i] -= share * pulls[k]
    }
  }

  var turns = List.filled(size, 0.0)
  for k in reverse 0..size {
    var unmet = pulls[k]
    for j in k + 1..size { unmet -= rows[k][j] * turns[j] }
    turns[k] = unmet / rows[k][k]
  }

  turns
}
