import random

// Passes on a line, each from one number to another. A turn is as long as the gap that it crosses.
fn gap(passes: [(Int, Int)], from: Visit?, to: Visit) -> F64 {
  start = if to.is_backward { passes[to.pass].1 } else { passes[to.pass].0 }
  last = from else return F64(start.abs())
  F64((start - if last.is_backward { passes[last.pass].0 } else { passes[last.pass].1 }).abs())
}

fn total(passes: [(Int, Int)], visits: [Visit]) -> F64 {
  var length = 0.0, last: Visit? = none
  for visit in visits {
    length += gap(passes, last, visit)
    last = visit
  }

  length
}

// Tries every order that keeps within five places of the earliest pass that's left.
fn shortest_by_trying_all(passes: [(Int, Int)], left: [Int], last: Visit?) -> F64 {
  earliest = left.first() else return 0.0
  var shortest = F64.infinity()
  for pass in left.filter(other => other < earliest + 5) {
    for visit in [Visit { pass }, Visit { pass, is_backward: true }] {
      rest = shortest_by_trying_all(passes, left.filter(other => other != pass), visit)
      shortest = min(shortest, gap(passes, last, visit) + rest)
    }
  }

  shortest
}

expect choose(0, (_, _) => 0.0).is_empty()

test "passes are reordered and reversed where that's shorter" {
  passes = [(40, 50), (30, 20), (0, 10)]
  expect choose(3, (from, to) => gap(passes, from, to))
    == [Visit { pass: 2 }, Visit { pass: 1, is_backward: true }, Visit { pass: 0 }]
}

test "a pass can't jump far ahead of those that were written before it" {
  passes = [(10, 11), (12, 13), (14, 15), (16, 17), (18, 19), (0, 1)]
  expect choose(6, (from, to) => gap(passes, from, to))[0].pass != 5
  expect choose(5, (from, to) => gap(passes[1..], from, to))[0].pass == 4
}

test "the order is as short as any that's allowed" {
  var rng = random.new(each(0..4))
  count = each(1..7)
  passes = List.filled_by(count, _ => (rng.below(100), rng.below(100)))
  visits = choose(count, (from, to) => gap(passes, from, to))
  expect total(passes, visits)
    == shortest_by_trying_all(passes, List.filled_by(count, i => i), none)
}

test "however many passes there are, none jumps five places ahead" (ends: [(i8, i8)]) {
  passes = ends.map(((from, to)) => (Int(from), Int(to)))
  expect_close_to_writing(choose(passes.size, (from, to) => gap(passes, from, to)))
}

test "no pass jumps ahead, even if it would be shortest to fly them all backward" {
  passes = List.filled_by(200, i => (2000 - 10 * i, 2005 - 10 * i))
  expect_close_to_writing(choose(passes.size, (from, to) => gap(passes, from, to)))
}

fn expect_close_to_writing(visits: [Visit]) {
  for place, visit in visits {
    expect visits[place..].all(later => later.pass > visit.pass - 5)
  }
}
