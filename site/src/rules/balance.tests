import ./layout { Layout }
import ./pattern { Pattern }

const copycats = Forces { conformity: 1.0, stubbornness: 0.0 }

fn settled(pattern: Pattern, forces: Forces) -> Tabletop {
  var top = Tabletop(Layout(pattern, 1), 1)
  for _ in 0..1800 { top.step(forces) }
  top
}

test "the springs give the turns that cancel the pulls" {
  rows: List<List<F64>> = [[2.0, -1.0, 1.0], [-1.0, 3.0, 0.0], [1.0, 0.0, 4.0]]
  turns = turns_to_balance(rows, [7.0, -7.0, 13.0]) else panic("there's no balance")
  expect every i, turn in [1.0, -2.0, 3.0] { turns[i].is_near(turn, 1e-12) }
}

test "two birds that each spring back alone can still topple together" {
  expect turns_to_balance([[1.0, -1.1], [-1.1, 1.0]], [0.0, 0.0]) is none
  expect turns_to_balance([[1.0, -0.9], [-0.9, 1.0]], [0.0, 0.0]) is not none
}

test "birds that have settled are balanced, until the field changes" {
  top = settled(each(Pattern.all), Forces { planet: 0.5 })
  expect is_balanced(top, Forces { planet: 0.5 })
  expect not is_balanced(top, Forces { planet: 0.55 })
}

test "copycats who face north are balanced in no field at all, but teeter in the faintest southward one" {
  top = settled(each(Pattern.all), Forces { ..copycats, planet: 1.0 })
  expect is_balanced(top, copycats)
  expect not is_balanced(top, Forces { ..copycats, planet: -0.01 })
}

test "the springs foretell how far each bird will turn" {
  var top = settled(each(Pattern.all), Forces { planet: 0.5 })
  before = copy top.birds
  forces = Forces { planet: 0.501, conformity: 0.899 }
  pulls = List.filled_by(before.size, pin => pull_at(pin, before, top, forces))
  turns = turns_to_balance(springs(top, forces), pulls) else panic("there's no balance")
  for _ in 0..1200 { top.step(forces) }

  expect turns.any(turn => turn.abs() > 2e-4)
  for pin, bird in top.birds {
    expect before[pin].facing().cross(bird.facing()).is_near(turns[pin], 5e-6)
  }
}
