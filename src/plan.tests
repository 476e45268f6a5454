// Two racks stand side by side, against the wall at x = 0.
fn hall() -> Floor {
  Floor {
    width: 3000,
    depth: 3000,
    obstacles: [
      Rectangle { x: 0, y: 1000, width: 600, depth: 1000 },
      Rectangle { x: 600, y: 1000, width: 600, depth: 1000 },
    ],
  }
}

fn square_at(x: Size, y: Size) -> (Int, Int)? {
  hall().open_square_at(Point { x, y }).map(square => (square.x, square.y))
}

test "a probe on a rack's face or a wall belongs to the open floor beside it" {
  expect square_at(300, 500) == (300, 500)
  expect square_at(300, 1000) == (300, 999)
  expect square_at(300, 2000) == (300, 2000)
  expect square_at(3000, 500) == (2999, 500)
  expect square_at(3000, 3000) == (2999, 2999)
}

test "at a rack's corner, the higher row counts for more than the higher column" {
  expect square_at(600, 1000) == (600, 999)
  expect square_at(1200, 1000) == (1200, 1000)

  pillar = Rectangle { x: 1000, y: 1000, width: 500, depth: 500 }
  floor = Floor { width: 3000, depth: 3000, obstacles: [pillar] }
  expect floor.open_square_at(Point { x: 1000, y: 1000 }) == Point { x: 999, y: 1000 }
}

test "no open floor touches a place in a rack, between racks, behind one or past a wall" {
  expect square_at(300, 1001) is none
  expect square_at(600, 1500) is none
  expect square_at(0, 1500) is none
  expect square_at(3001, 500) is none
}
