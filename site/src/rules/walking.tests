const walker = Person { name: "Ada", arrives: 0, entrance: Spot { x: -edge, y: 400 }, pace: 10 }

fn standing_at(x: Int, y: Int) -> Body { Body { at: Spot { x, y }, height: 175 } }

test "a step goes straight toward its target, and never past it" {
  expect step_toward(stage, Spot { x: 30, y: 40 }, 10) == Spot { x: 6, y: 8 }
  expect step_toward(stage, Spot { x: 3, y: 4 }, 10) == Spot { x: 3, y: 4 }
  expect step_toward(stage, stage, -5) == stage
}

test "a stroller swerves around a spectator" {
  here = Spot { x: 0, y: 400 }
  expect stroll(here, walker, []) == Spot { x: 10, y: 400 }
  expect stroll(here, walker, [standing_at(60, 410)]) == Spot { x: 10, y: 391 }
  expect stroll(here, walker, [standing_at(-60, 410)]) == Spot { x: 10, y: 400 }
}

test "spectators make room for each other, and keep back from the stall" {
  here = Spot { x: 0, y: 400 }
  expect shuffle(here, [standing_at(0, 400)], false) == here
  expect shuffle(here, [standing_at(30, 400)], true) == Spot { x: -5, y: 400 }
  expect shuffle(here, [], true) == Spot { x: 0, y: 394 }
  expect shuffle(Spot { x: 0, y: 280 }, [], true) == Spot { x: 0, y: 280 }
}

test "the way to the line goes around the stall" {
  var at = walker.entrance
  for _ in 0..120 {
    at = step_to_line(at, walker, 0)
    expect not at.is_within(150, stage)
  }

  expect at == place_in_line(0)
}
