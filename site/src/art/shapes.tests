import ./reading { Area, sketch }

fn drawn(shape: Shape, pose: Pose) -> List<Text> {
  var picture = Picture(20)
  picture.box(0, 0, 6, 4, :water)
  draw(edit picture, [shape], pose)
  sketch(picture, Area { x: 0, y: 0, across: 6, down: 4 })
}

test "an outline goes round a shape, and leaves its corners soft" {
  expect drawn(block(1, 1, 3, 2, :red).inked(), Pose {}) == ["w...ww", ".rrr.w", ".rrr.w", "w...ww"]
}

test "a figure leans the way that it faces" {
  post = block(0, -3, 1, 3, :red)
  pose = Pose { x: 3.0, y: 3.0 }
  expect drawn(post, pose) == ["wwwrww", "wwwrww", "wwwrww", "wwwwww"]
  expect drawn(post, Pose { ..pose, lean: pi / 2.0 })[3] == "wwwrrr"
  expect drawn(post, Pose { ..pose, lean: pi / 2.0, facing: -1.0 })[3] == "rrrwww"
}

test "a shape that hangs over an edge doesn't wrap round" {
  var picture = Picture(20)
  draw(edit picture, [block(8, -5, 9, 7, :red), block(-15, 269, 6, 7, :red)])
  expect picture.pixels.count(color => color == :red) == 2 * 2 + 1
}
