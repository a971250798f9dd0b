import ./lettering
import ./planner

fn welcome(wind: Int) -> Flight {
  (planner.plan(lettering.set("Welcome").strokes, 30, wind) else panic("there's a message")).flight
}

test "when the last pass ends, each wisp still covers its place in the message" {
  flight = welcome(each(-125, 0, 125))
  lined_up = wisps(flight, timeline.lineup(flight), thickness: thickness_for(each(40.0, 220.0)))
  expect lined_up.size == flight.burns.sum(burn => burn.last - burn.first + 1)
  for wisp in lined_up { expect wisp.at.distance_to(wisp.home) < wisp.radius }
}

test "by then, the first letters are looser than the last" {
  flight = welcome(0)
  lined_up = wisps(flight, timeline.lineup(flight))
  (first, last) = (lined_up[..50], lined_up[lined_up.size - 50..])
  expect first.sum(wisp => wisp.radius) > last.sum(wisp => wisp.radius) * 1.4
}

test "in the end there are only clouds, far from the letters' lines" {
  flight = welcome(0)
  clouds = wisps(flight, timeline.length(flight))
  expect clouds.size > 100 and clouds.all(wisp => wisp.radius >= 15.0 and wisp.opacity > 0.3)
  expect clouds.count(wisp => wisp.at.distance_to(wisp.home) > 20.0) > clouds.size / 2
}
