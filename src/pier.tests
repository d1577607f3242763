const tucson: Pier = Pier { latitude: 32 * degree }

fn pose(hour_degrees: Int, dec_degrees: Int) -> Pose {
  Pose { hour_axis: hour_degrees * degree, dec_axis: dec_degrees * degree }
}

// Takes every step to the goal, and returns how many there were.
fn count_steps(pier: Pier, from: Pose, goal: Pose) -> Int {
  if not pier.allows(from) or not pier.allows(goal) { panic("an end is in the zone") }
  var at = from, steps = 0
  while at != goal {
    if not pier.allows(at) { panic("the tube is in the zone") }
    at = pier.step_toward(at, goal)
    steps += 1
  }

  steps
}

test "an upright tube has less room than a slanted one" {
  expect tucson.allows(pose(95, -58)) and not tucson.allows(pose(96, -58))
  expect tucson.allows(pose(105, -10)) and not tucson.allows(pose(106, -10))
  expect tucson.allows(pose(-95, 58)) and not tucson.allows(pose(-96, 58))
  expect tucson.allows(pose(-105, -58))
}

test "a move goes around the zone where a straight line would cross it" {
  expect not tucson.allows(pose(104, -60))

  // It backs off 9 degrees, tilts by 90, and returns.
  expect count_steps(tucson, pose(104, -15), pose(104, -105)) == 30 + 300 + 30
}

test "every move ends, within 130 seconds" {
  pier = Pier { latitude: each(-90, -32, 0, 32, 70) * degree }
  from = pose(each(-105, -95, 0, 100), each(-180, -90, -15, 0, 58, 180))
  goal = pose(each(-100, 0, 95, 105), each(-180, -58, 0, 15, 180))
  if pier.allows(from) and pier.allows(goal) { expect count_steps(pier, from, goal) <= 1300 }
}
