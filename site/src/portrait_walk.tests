import ./bench { moved, scaled }

test "a walk that starts over scales the limit to full frame, and can give hers back" {
  start = starting_point(scaled(60, :half), 200)
  expect start.shot == Shot { ..first_shot, limit: 100 }
  expect moved(moved(start, :focal_length, 200), :sensor, 0).shot.limit == 60
}
