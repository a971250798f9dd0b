fn along(from: Int, count: Int) -> List<Spot> {
  List.filled_by(count, i => Spot { x: 4000 * (from + i) })
}

// The plane flies straight to the right. Its smoke is on at ticks 4 and 5, and again at tick 9.
fn two_dashes(wind: Wind) -> Flight {
  legs = [
    Leg { turn: along(2, 2), pass: 1, stroke: along(4, 2) },
    Leg { turn: along(6, 3), pass: 0, stroke: along(9, 1) },
  ]
  var flight = Flight(Spot {}, legs, 30, wind)
  flight.depart(along(10, 3))
  flight
}

fn smoke(flight: Flight, now: Int) -> List<Int> { flight.puffs(0, now).map(puff => puff.spot.x) }

test "the smoke is on for the passes, and off for the turns" {
  flight = two_dashes(0)
  expect List.filled_by(13, tick => tick).filter(tick => flight.is_smoking(tick)) == [4, 5, 9]
  expect flight.lineup_tick(0) == 9 and flight.last_tick() == 12
}

test "early smoke is let out upwind, drifts into place, and then drifts on" {
  flight = two_dashes(100)
  expect smoke(flight, 3).is_empty()
  expect flight.position(4).x == 15_500 and smoke(flight, 4) == [15_500]
  expect smoke(flight, 8) == [15_900, 19_900]
  expect smoke(flight, 9) == [16_000, 20_000, 36_000]
  expect smoke(flight, 19) == [17_000, 21_000, 37_000]
}

expect smoke(two_dashes(-100), 4) == [16_500]

// The second scene lines up 700 ticks after the first, so its board is 70 m upwind in the air.
test "a later scene is let out upwind too, and is on its own board when it lines up" {
  var flight = Flight(Spot {}, [Leg { turn: along(2, 2), pass: 0, stroke: along(4, 2) }], 30, 100)
  on_board = along(6, 700).map(spot => Spot { x: spot.x + 70_000 })
  flight.add_scene([Leg { turn: on_board[..698], pass: 0, stroke: on_board[698..] }])
  expect flight.track.spots == along(0, 706)
  expect (flight.lineup_tick(0), flight.lineup_tick(1)) == (5, 705)
  expect flight.puffs(1, 703).is_empty() and not flight.is_smoking(703) and flight.is_smoking(704)
  expect flight.puffs(1, 704).map(puff => puff.spot.x) == [2_885_900]
  expect flight.puffs(1, 705).map(puff => puff.spot.x) == [2_886_000, 2_890_000]
  expect smoke(flight, 705) == [86_000, 90_000]
}
