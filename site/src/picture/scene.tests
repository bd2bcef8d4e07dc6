test "the camera shows the whole tray, the right way round and unstretched, in any window" {
  aspect: F32 = each(0.4, 0.9, 1.2, 3)
  view = camera(aspect)
  bottom_right = view.top_left + view.size
  expect view.top_left.x < 1 and bottom_right.x > 180
  expect view.top_left.y >= 150 and bottom_right.y <= 0
  expect (view.size.x / -view.size.y - aspect).abs() < 0.001
}
