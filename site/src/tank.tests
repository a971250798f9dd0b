const dot = Stroke { x: 5, y: 5 }

test "a tank holds 80 dots, and has room for another until then" {
  for (dots, left, has_room) in [(0, 1600, true), (79, 20, true), (80, 0, false)] {
    rest = full.after(List.filled(dots, dot)) else panic("they fit")
    expect rest.left == left and rest.has_room() == has_room
  }

  expect full.after(List.filled(81, dot)) is none
}

expect full.level(none) == 1.0 and full.level(dot) == 0.9875

test way_to_free_smoke {
  [[], [dot], [dot]], 0, true  => :undo_stroke
  [[], [dot], [dot]], 0, false => :erase(1)
  [[], [dot], [dot]], 2, false => :erase(2)
}
