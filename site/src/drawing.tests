import ./greetings { drawn }
import ./noise
import ./passes
import ./shapes { circle, distance_to_stroke, line }

expect Stroke.starting_at(Point { x: -3.0, y: 10.0 }) is none
expect Stroke.starting_at(Point { x: 10.0, y: 601.0 }) is none

test "a quick sweep is filled in with nudges" {
  points = drawn(line([(100, 100), (170, 100)])).points()
  expect points == List.filled_by(11, i => Point { x: 100.0 + 7.0 * F64(i), y: 100.0 })
}

test "a long sweep stays straight" (x: u8, y: u8) {
  sweep = line([(600, 300), (Int(x) * 4, Int(y) * 2)])
  expect drawn(sweep).points().all(point => distance_to_stroke(point, sweep) < 1.0)
}

test "the pen stops when the smoke runs out" {
  stroke = drawn(line([(0, 100), (1000, 100)]), smoke_left: 30)
  expect stroke.cost() == 30 and stroke.points().last() == Point { x: 70.0, y: 100.0 }
}

test "any stroke stays on the board" (stroke: Stroke) {
  expect stroke.points().all(point => 0.0 <= point.x <= 1200.0 and 0.0 <= point.y <= 600.0)
}

test "a shaky circle is one pass" {
  salt = each(0..10)
  shaky = List.filled_by(73, i => {
    tremor = Point { x: noise.signed(i, salt), y: noise.signed(i, salt + 20) } * 2.0
    circle(100.0)[i] + Point { x: 300.0, y: 300.0 } + tremor
  })

  expect passes.split(drawn(shaky).points(), 28.0).size == 1
}

test "a drawn zigzag is still split at its corners" {
  zigzag = line([(100, 100), (200, 300), (300, 100), (500, 100), (500, 300)])
  expect passes.split(drawn(zigzag).points(), 28.0).size == 4
}
