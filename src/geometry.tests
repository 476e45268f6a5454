test "the last column and row may hang over the floor's edge" {
  expect Layout.covering(1000, 600, 200) == Layout { columns: 5, rows: 3, cell_size: 200 }
  expect Layout.covering(1001, 599, 200) == Layout { columns: 6, rows: 3, cell_size: 200 }
  expect Layout.covering(1, 1, max_length).cell_count() == 1
}

test "a grid that couldn't be addressed has no layout" {
  expect Layout.of(max_length, max_length, 1) is none
}

test "cells are numbered a row at a time" {
  layout = Layout.covering(1000, 600, 200)
  expect layout.cell_at(Point { x: 199, y: 199 }) == 0
  expect layout.cell_at(Point { x: 200, y: 199 }) == 1
  expect layout.cell_at(Point { x: 199, y: 200 }) == 5
  expect layout.cell_at(Point { x: 999, y: 599 }) == 14
  expect layout.center_of(7) == Point { x: 500, y: 300 }
}

test "lengths are exact, or refused" {
  expect read_length("0.3") == 300 and read_length("12") == 12_000
  expect read_length("2147483.647") == max_length
  expect read_length(each("0.0005", "-1", "2147483.648", "1e99", "1m", "")) is none
}

fn cells_around(x: Offset, y: Offset, width: Extent, depth: Extent) -> List<Size> {
  Layout.covering(400, 300, 100).cells_around(Rectangle { x, y, width, depth }).sorted()
}

test "the cells around an area leave out its corners, and don't wrap past a wall" {
  expect cells_around(100, 100, 200, 100) == [1, 2, 4, 7, 9, 10]
  expect cells_around(0, 100, 400, 100) == [0, 1, 2, 3, 8, 9, 10, 11]
  expect cells_around(300, 0, 100, 300) == [2, 6, 10]
}

test "an area that has no cell's center has no cells around it" {
  expect cells_around(51, 0, 99, 300) == [] and cells_around(0, 51, 400, 99) == []
  expect cells_around(150, 150, 1, 1) == [1, 4, 6, 9]
}

test "a rectangle encloses its edge, and a margin goes on past that" {
  area = Rectangle { x: 10, y: 20, width: 5, depth: 5 }
  (x, y) = (each(0..30), each(10..40))
  expect area.encloses(Point { x, y }) == (10 <= x <= 15 and 20 <= y <= 25)
  expect area.has_nearby(Point { x, y }, 3) == (7 <= x <= 18 and 17 <= y <= 28)
}
