import ./lettering
import ./planner

fn welcome(wind: Int) -> Flight {
  (planner.plan([lettering.set("Welcome").strokes], 30, wind)
    else panic("there's a message")).flight
}

test "when the last pass ends, each wisp still covers its place in the message" {
  flight = welcome(each(-125, 0, 125))
  lined_up = wisps(flight, timeline.lineup(flight), thickness: thickness_for(each(40.0, 220.0)))
  expect lined_up.size == flight.scenes[0].burns.sum(burn => burn.last - burn.first + 1)
  for wisp in lined_up { expect wisp.at.distance_to(wisp.home) < wisp.radius }
}

test "by then, the first letters are looser than the last" {
  flight = welcome(0)
  lined_up = wisps(flight, timeline.lineup(flight))
  (first, last) = (lined_up[..50], lined_up[lined_up.size - 50..])
  expect first.sum(wisp => wisp.radius) > last.sum(wisp => wisp.radius) * 1.4
}

test "in the end there are only clouds, far from the letters' lines" {
  flight = welcome(0)
  clouds = wisps(flight, timeline.length(flight))
  expect clouds.size > 100 and clouds.all(wisp => wisp.radius >= 15.0 and wisp.opacity > 0.3)
  expect clouds.count(wisp => wisp.at.distance_to(wisp.home) > 20.0) > clouds.size / 2
}

// A wind of 125 is 7.5 meters a second.
test "until it softens, each wisp covers the place that the wind has carried it to" {
  wind = each(-125, 125)
  flight = welcome(wind)
  for now in flight.scenes[0].first_puff()..flight.lineup(0) + 300 by 37 {
    drift = Point { x: F64(wind) / 1000.0 * F64(now - flight.lineup(0)) }
    painted = wisps(flight, F64(now) / 60.0)
    expect not painted.is_empty()
    for wisp in painted {
      expect wisp.at.distance_to(flight.track.spots[wisp.tick].point() + drift) < wisp.radius
      expect wisp.radius < 25.0 and wisp.opacity > 0.5
    }
  }
}
