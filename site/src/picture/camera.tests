test "the frame is centered in its room, and the narrower way sets the scale" {
  camera = Camera(yard_frame, Area { width: 325.0, height: 1000.0 })
  expect camera == Camera { origin: Vector { x: 136.0, y: 560.0 }, scale: 0.5 }
}

test "a point in the window leads back to the point in the yard that's drawn there" (x: i8, y: i8) {
  camera = Camera(yard_frame, Area { left: 400.0, width: 880.0, height: 720.0 })
  point = Vector { x: F64(x), y: F64(y) }
  expect camera.to_yard(camera.to_window(project(point))).distance_to(point) < 0.001
}
