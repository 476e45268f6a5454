import ./geometry { Rectangle, max_length }

fn live(x: Int, y: Int) -> PlacedProbe { PlacedProbe { ..dead(x, y), reading: 20.0 } }

fn dead(x: Int, y: Int) -> PlacedProbe {
  PlacedProbe { name: "p", position: Point { x, y }, square: Point { x, y }, reading: none }
}

test "the nearest goes by a straight line, and not by the sum or the larger of X and Y" {
  expect find_stand_in(dead(0, 0), [live(3000, 0), live(2000, 2000)], []) == 1
  expect find_stand_in(dead(0, 0), [live(2000, 2000), live(2500, 0)], []) == 1
}

test "of equally near probes, the first stands in" {
  (a, b) = each((live(5, 0), live(3, 4)), (live(3, 4), live(5, 0)))
  expect find_stand_in(dead(0, 0), [live(6, 0), a, b], []) == 1
}

test "distances go by positions, and not by the squares that probes touch" {
  on_face = PlacedProbe { ..live(10, 20), square: Point { x: 10, y: 19 } }
  expect find_stand_in(dead(10, 10), [live(10, 0), on_face], []) == 0
}

test "distances are exact on the largest floor" {
  far = max_length
  expect find_stand_in(dead(0, 0), [live(far, 1), live(far, 0)], []) == 1
  expect find_stand_in(dead(0, 0), [live(far, far), live(far, far - 1)], []) == 1
}

test "a dead probe never stands in" {
  expect find_stand_in(dead(0, 0), [dead(0, 0), dead(1, 0), live(9, 0)], []) == 2
  expect find_stand_in(dead(0, 0), [dead(0, 0), dead(1, 0)], []) is none
}

test "a probe in an aisle looks only there, and one in no aisle looks everywhere" {
  aisles = [Zone { name: "cold", area: Rectangle { x: 0, y: 0, width: 10, depth: 2 } }]
  expect find_stand_in(dead(9, 1), [live(10, 1), live(0, 0)], aisles) == 1
  expect find_stand_in(dead(9, 1), [live(10, 1)], aisles) is none
  expect find_stand_in(dead(10, 1), [live(20, 1), live(9, 1)], aisles) == 1
}
