fn camera_for(width: F32, height: F32) -> Camera {
  var camera = Camera()
  camera.resize(vec2(width, height))
  camera
}

test "zooming keeps the same place under the pointer" {
  var camera = camera_for(952, 584)
  pointer = vec2(200, 400)
  before = camera.to_mailbox(pointer)
  camera.follow(pointer, pointer, 2)
  expect camera.mm_per_pixel() == 0.25
  expect (camera.to_mailbox(pointer) - before).length() < 0.01
}

test "a phone shows part of the scene, and can pan to its edge but no further" {
  var camera = camera_for(390, 800)
  expect camera.shown().size.x < 200
  camera.follow(vec2(0, 0), vec2(9000, 0), 1)
  expect camera.shown().top_left.x.is_near(-246, 0.01)
}

test "a phone zooms out to the whole scene and no further, even once it's turned on its side" {
  var camera = camera_for(390, 800)
  camera.follow(vec2(20, 700), vec2(20, 700), 0.01)
  expect camera.shown().top_left.x.is_near(-246, 0.01) and camera.shown().size.x.is_near(476, 0.01)
  expect camera.to_mailbox(vec2(195, 400)).y.is_near(0, 0.01)
  camera.resize(vec2(800, 390))
  expect camera.shown() == camera_for(800, 390).shown()
}

expect camera_for(0, 0).shown().size.is_finite()
