const panel = Rect { x: 10, y: 20, width: 100, height: 50 }

test "a vertical cut runs the panel's full height" {
  cut = panel.cut(:vertical, 30, 3)
  expect cut.near == Rect { x: 10, y: 20, width: 30, height: 50 }
  expect cut.loss == Rect { x: 40, y: 20, width: 3, height: 50 }
  expect cut.far == Rect { x: 43, y: 20, width: 67, height: 50 }
}

test "a horizontal cut runs the panel's full width" {
  cut = panel.cut(:horizontal, 30, 3)
  expect cut.near == Rect { x: 10, y: 20, width: 100, height: 30 }
  expect cut.loss == Rect { x: 10, y: 50, width: 100, height: 3 }
  expect cut.far == Rect { x: 10, y: 53, width: 100, height: 17 }
}

test "a blade that reaches the edge only removes what's there" {
  offset = each(97, 98, 99)
  cut = panel.cut(:vertical, offset, 3)
  expect cut.loss.width == 100 - offset and cut.far is none
}

test "a blade with no width removes nothing" {
  cut = panel.cut(:vertical, 99, 0)
  expect cut.loss.area() == 0
  expect cut.far == Rect { x: 109, y: 20, width: 1, height: 50 }
}

test "a blade that hangs over the near edge leaves nothing on that side" {
  offset = each(0, -1, -2)
  cut = panel.cut(:vertical, offset, 3)
  expect cut.near is none
  expect cut.loss == Rect { x: 10, y: 20, width: 3 + offset, height: 50 }
  expect cut.far == Rect { x: 13 + offset, y: 20, width: 97 - offset, height: 50 }
}
