fn of(frames: FrameCount) -> Sheet { Sheet { frames, cell_width: 30, cell_height: 20 } }

expect [1, 2, 3, 4, 5, 9, 10, 82, 100].map(frames => (of(frames).columns(), of(frames).rows()))
  == [(1, 1), (2, 1), (2, 2), (2, 2), (3, 2), (3, 3), (4, 3), (10, 9), (10, 10)]

test "cells fill rows from the top left, with no gaps and no empty row" {
  sheet = of(each(1..=100))
  var left = 0, top = 0
  for frame in 1..=sheet.frames {
    if left == sheet.bounds().right {
      left = 0
      top += 20
    }

    expect sheet.cell(frame) == Rect { left, top, right: left + 30, bottom: top + 20 }
    left += 30
  }

  expect sheet.bounds().bottom == top + 20
}

test "a frame's moment is rounded up to a tick, so frames may repeat" {
  expect [1, 2, 3, 4].map(frame => of(4).moment(frame, 66)) == [17, 33, 50, 66]
  expect [1, 2, 3, 99, 100].map(frame => of(100).moment(frame, 66)) == [1, 2, 2, 66, 66]
}
