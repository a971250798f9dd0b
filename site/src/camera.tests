test "the board is centered above the hills, and the pointer maps back onto it" {
  camera = Camera(Screen { width: 640.0, height: 800.0 }, board_reach)
  expect camera.to_screen(Point { x: 600.0, y: 300.0 }) == Point { x: 320.0, y: 320.0 }
  expect camera.to_sky(Point { x: 20.0, y: 170.0 }) == Point {}
}
