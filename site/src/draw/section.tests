fn is_near(a: Vec2, x: F32, y: F32) -> Bool { (a - vec2(x, y)).length() < 0.01 }

test "a cut runs from edge to edge through both places, west end first" {
  cut = Cut.through(vec2(100, 60), vec2(50, 50))
  expect is_near(cut.start, 0, 40) and is_near(cut.end, 224, 84.8)
  expect is_near(cut.place(cut.share_at(vec2(50, 50))), 50, 50)
}

test "a cut can run north and south, and through one place it runs west to east" {
  upright = Cut.through(vec2(30, 20), vec2(30, 90))
  expect is_near(upright.start, 30, 0) and is_near(upright.end, 30, 112)

  level = Cut.through(vec2(30, 20), vec2(30, 20))
  expect is_near(level.start, 0, 20) and is_near(level.end, 224, 20)
}
