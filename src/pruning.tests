import ./room { Rect, Room }

test "a cut that's aimed at one of two stems spares the other" {
  room = Room { bounds: Rect.of_pixels(0, 0, 100, 100), walls: [] }
  var tree = Tree(100), stems = Stems(room, Point { x: 500, y: 900 })

  // Segments 1 and 2 go straight up, and 3 and 4 pass them on the right.
  for (parent, x, y) in [(0, 500, 850), (1, 500, 800), (0, 540, 870), (3, 510, 830)] {
    expect stems.extend(parent, Point { x, y }, tree.size())
      and tree.sprout(parent, false) is not none
  }

  expect nearest_segment(tree, stems, Point { x: 510, y: 830 }, 9) == 4
}

test "a place is far from a stem that's over 40 pixels away" {
  room = Room { bounds: Rect.of_pixels(0, 0, 100, 100), walls: [] }
  var stems = Stems(room, Point { x: 500, y: 900 })
  expect stems.extend(seed, Point { x: 500, y: 850 }, 1)
  for (x, y) in [(900, 870), (500, 450), (740, 530)] {
    expect not is_far(stems, 1, Point { x, y }) and is_far(stems, 1, Point { x: x + 1, y })
  }
}
