// Places on the floor, and the square cells that cover it. Lengths are whole millimeters, so
// rounding never decides which cell a place is in.

// Each length is stored in 31 bits, which is over 2,000 km.
pub const max_length = (1 << 31) - 1

// No machine could address more. `fill` has a lower limit, but older grid files may be past that.
const max_layout_cells = 1 << 46

pub type Meters = Decimal(3)

pub type Offset = Int where 0 <= it <= max_length
pub type Extent = Int where 1 <= it <= max_length

// A place, measured from the floor's corner. It also names the square millimeter that begins there.
pub data Point { x: Int, y: Int }

// It's exact, so equal distances tie. Between opposite corners of the largest floor, it just fits.
pub fn Point.squared_distance_to(self, other: Point) -> Int {
  claim result == squared_gap(self, other)

  (across, down) = (@x - other.x, @y - other.y)
  across * across + down * down
}

pub spec fn squared_gap(a: Point, b: Point) -> Int {
  (a.x - b.x) * (a.x - b.x) + (a.y - b.y) * (a.y - b.y)
}

pub data Rectangle { x: Offset, y: Offset, width: Extent, depth: Extent }

pub fn Rectangle.covers(self, square: Point) -> Bool {
  @x <= square.x < @x + @width and @y <= square.y < @y + @depth
}

// The position is inside the rectangle or on its edge, corners included.
pub fn Rectangle.encloses(self, position: Point) -> Bool {
  @x <= position.x <= @x + @width and @y <= position.y <= @y + @depth
}

// The position is at most the margin away from the rectangle in X, and at most that in Y.
pub fn Rectangle.has_nearby(self, position: Point, margin: Offset) -> Bool {
  @x - margin <= position.x <= @x + @width + margin
    and @y - margin <= position.y <= @y + @depth + margin
}

// They share a side or a corner, or they overlap.
pub fn Rectangle.touches(self, other: Rectangle) -> Bool {
  @x <= other.x + other.width
    and other.x <= @x + @width
    and @y <= other.y + other.depth
    and other.y <= @y + @depth
}

// Rectangles that only touch don't overlap.
pub fn Rectangle.overlaps(self, other: Rectangle) -> Bool {
  claim result == any square: Point { @covers(square) and other.covers(square) }

  spec corner = Point { x: max(@x, other.x), y: max(@y, other.y) }
  prove (@covers(corner) and other.covers(corner))
    == (corner.x < min(@x + @width, other.x + other.width)
      and corner.y < min(@y + @depth, other.y + other.depth))

  max(@x, other.x) < min(@x + @width, other.x + other.width)
    and max(@y, other.y) < min(@y + @depth, other.y + other.depth)
}

pub fn Rectangle.is_within(self, width: Extent, depth: Extent) -> Bool {
  @x + @width <= width and @y + @depth <= depth
}

// Reads a length in meters, and returns it in millimeters. It never rounds.
pub fn read_length(meters: Str) -> Offset? { Offset.of((try Meters.read(meters)).units) }

// Cells are numbered a row at a time, from the floor's corner.
pub data Layout { columns: Extent, rows: Extent, cell_size: Extent }
  where columns * rows <= max_layout_cells

pub Layout is Shown {
  fn text(self) -> Text {
    "{@columns} by {@rows} cells of {Meters.units(@cell_size)} m"
  }
}

pub fn Layout.of(columns: Extent, rows: Extent, cell_size: Extent) -> Layout? {
  if columns * rows > max_layout_cells { return none }
  Layout { columns, rows, cell_size }
}

// Counts the fewest cells that cover a floor, even if they're too many for a Layout.
pub fn cells_to_cover(width: Extent, depth: Extent, cell_size: Extent) -> Int {
  width.ceil_div(cell_size) * depth.ceil_div(cell_size)
}

// Returns the fewest cells that cover a floor.
pub fn Layout.covering(width: Extent, depth: Extent, cell_size: Extent) -> Layout {
  require cells_to_cover(width, depth, cell_size) <= max_layout_cells

  claim result.cell_size == cell_size
    and (result.columns - 1) * cell_size < width <= result.columns * cell_size
    and (result.rows - 1) * cell_size < depth <= result.rows * cell_size
  claim result.cell_count() == cells_to_cover(width, depth, cell_size)

  Layout { columns: width.ceil_div(cell_size), rows: depth.ceil_div(cell_size), cell_size }
}

pub fn Layout.cell_count(self) -> Size { @columns * @rows }

// Returns the number of the cell that contains a square millimeter.
pub fn Layout.cell_at(self, square: Point) -> Size {
  require 0 <= square.x < @columns * @cell_size, 0 <= square.y < @rows * @cell_size

  // The cell is in the grid, and its column and row do contain the square.
  claim result < @cell_count()
  claim 0 <= square.x - result % @columns * @cell_size < @cell_size
  claim 0 <= square.y - result / @columns * @cell_size < @cell_size

  square.y / @cell_size * @columns + square.x / @cell_size
}

// Returns the square millimeter that contains a cell's center.
pub fn Layout.center(self, column: Size, row: Size) -> Point {
  require column < @columns, row < @rows

  claim 2 * result.x <= (2 * column + 1) * @cell_size < 2 * (result.x + 1)
  claim 2 * result.y <= (2 * row + 1) * @cell_size < 2 * (result.y + 1)

  Point { x: column * @cell_size + @cell_size / 2, y: row * @cell_size + @cell_size / 2 }
}

pub fn Layout.center_of(self, cell: Size) -> Point {
  require cell < @cell_count()

  // A cell's center is in that cell, halfway along each side.
  claim @cell_at(result) == cell
  claim 2 * result.x <= (2 * (cell % @columns) + 1) * @cell_size < 2 * (result.x + 1)
  claim 2 * result.y <= (2 * (cell / @columns) + 1) * @cell_size < 2 * (result.y + 1)

  @center(cell % @columns, cell / @columns)
}

// Counts the cells of a row whose centers come before x. It serves for a column and y too.
pub fn centers_before(x: Size, cell_size: Extent) -> Size {
  claim every column: Size {
    (column < result) == (column * cell_size + cell_size / 2 < x)
  }

  (x + (cell_size - 1) / 2) / cell_size
}

// Returns the cells that share a side with one whose center is in the area, apart from those whose
// own centers are in it.
pub fn Layout.cells_around(self, area: Rectangle) -> List<Size> {
  require area.x + area.width <= @columns * @cell_size, area.y + area.depth <= @rows * @cell_size

  claim every cell in result { cell < @cell_count() }
  claim every cell in 0..@cell_count() {
    result.has(cell) == (@is_beside(cell, area) and not area.covers(@center_of(cell)))
  }

  first_column = centers_before(area.x, @cell_size)
  end_column = centers_before(area.x + area.width, @cell_size)
  first_row = centers_before(area.y, @cell_size)
  end_row = centers_before(area.y + area.depth, @cell_size)
  prove end_column <= @columns and end_row <= @rows
  prove every column in 0..@columns {
    every row in 0..@rows {
      area.covers(@center(column, row))
        == (first_column <= column < end_column and first_row <= row < end_row)
    }
  }

  if first_column == end_column or first_row == end_row { return [] }

  var cells = List<Size>()
  for column in first_column..end_column {
    invariant every cell in 0..@cell_count() {
      cells.has(cell)
        == (first_column <= cell % @columns < column
          and (cell / @columns == first_row - 1 or cell / @columns == end_row))
    }

    if first_row > 0 { cells.push((first_row - 1) * @columns + column) }
    if end_row < @rows { cells.push(end_row * @columns + column) }
  }

  spec above_and_below = cells
  for row in first_row..end_row {
    invariant every cell in 0..@cell_count() {
      cells.has(cell)
        == (above_and_below.has(cell)
          or (first_row <= cell / @columns < row
            and (cell % @columns == first_column - 1 or cell % @columns == end_column)))
    }

    if first_column > 0 { cells.push(row * @columns + first_column - 1) }
    if end_column < @columns { cells.push(row * @columns + end_column) }
  }

  cells
}

// The cell shares a side with one whose center is in the area.
pub spec fn Layout.is_beside(self, cell: Size, area: Rectangle) -> Bool {
  (column, row) = (cell % @columns, cell / @columns)
  @has_center_in(column - 1, row, area)
    or @has_center_in(column + 1, row, area)
    or @has_center_in(column, row - 1, area)
    or @has_center_in(column, row + 1, area)
}

spec fn Layout.has_center_in(self, column: Int, row: Int, area: Rectangle) -> Bool {
  0 <= column < @columns and 0 <= row < @rows and area.covers(@center(column, row))
}
