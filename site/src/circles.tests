test "three spots that are 25 from the origin make a turn with a radius of 25" {
  (a, b, c) = (Spot { x: 25 }, Spot { x: 24, y: 7 }, Spot { x: 20, y: 15 })
  claim is_no_tighter_than(a, b, c, 25) and not is_no_tighter_than(a, b, c, 26)
}

test "spots in a line are no turn at all, unless they double back" {
  claim is_no_tighter_than(Spot {}, Spot { x: 4 }, Spot { x: 8 }, 1_000_000)
  claim not is_no_tighter_than(Spot {}, Spot { x: 4 }, Spot {}, 1)
}
