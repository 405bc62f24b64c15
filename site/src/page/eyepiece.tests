test "the whole coverslip shows, with square squares, in a canvas of any shape" {
  (width, height) = each((900.0, 300.0), (400.0, 800.0))
  camera = Eyepiece { width, height }.camera()
  expect (camera.top_left + camera.size / 2.0 - grid.middle).length() < 0.01
  expect camera.size.x > grid.size.x and camera.size.y > grid.size.y
  expect (camera.size.x / camera.size.y - F32(width / height)).abs() < 0.001
}
