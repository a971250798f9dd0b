import ./greetings { flight_along, flight_of, telling }
import ./shapes { line }

test "a tick's time leads back to that tick" (tick: u32) { expect tick_at(flown_at(tick)) == tick }

test "a show goes through its phases in order" {
  strokes = [line([(100, 100), (260, 100)]), line([(180, 100), (180, 300)])]
  flight = flight_along(strokes, 30, 0)
  var phases = List<Phase>()
  for tick in 0..=flight.lineup_tick(0) + 1201 {
    now = phase(flight, flown_at(tick))
    if phases.last() != now { phases.push(now) }
  }

  expect phases
    == [:arriving, :smoking(1), :turning(2), :smoking(2), :lined_up, :softening, :clouds]
  expect softness(flight, 0, flown_at_lineup(flight, 0) + 5.0) < 1e-9
    and softness(flight, 0, flown_at_end(flight)) == 1.0
}

test "each scene goes through its own phases, and only the last turns into clouds" {
  flight = flight_of(telling(["T", "I"]))
  var phases = List<(Int, Phase)>()
  for tick in 0..=flight.last_lineup_tick() + 1201 {
    now = (current(flight, flown_at(tick)), phase(flight, flown_at(tick)))
    if phases.last() != now { phases.push(now) }
    expect now.0 == if tick < flight.lineup_tick(0) + 300 { 0 } else { 1 }
  }

  expect phases.filter(it => it.0 == 0).map(it => it.1)
    == [:arriving, :smoking(1), :turning(2), :smoking(2), :lined_up]
  expect phases.filter(it => it.0 == 1).map(it => it.1)
    == [:arriving, :smoking(1), :lined_up, :softening, :clouds]
}
