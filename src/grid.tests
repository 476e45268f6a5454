fn sample() -> Grid {
  Grid {
    layout: Layout { columns: 2, rows: 1, cell_size: 300 },
    cells: [F16.from_f32(21.5), no_value],
  }
}

test "the format, worked by hand" {
  expect sample().encode()
    == ['R', 'I', 'H', '1', 2, 0, 0, 0, 1, 0, 0, 0, 0x2c, 1, 0, 0, 0x60, 0x4d, 0x00, 0x7e]
}

test "every finite half float and the mark read back, and no other pattern does" {
  var grid = sample()
  for bits in 0..1 << 16 {
    cell = F16.from_bits(u16(bits))
    grid.cells[0] = cell
    if cell.to_f32().is_finite() or bits == 0x7e00 {
      expect decode(grid.encode()) == grid
    } else {
      expect decode(grid.encode()) fails :bad_cell
    }
  }
}

test "a file that's cut short or runs on is refused" {
  file = sample().encode()
  for size in 0..16 { expect decode(file[..size]) fails :not_a_grid }
  for size in 16..file.size { expect decode(file[..size]) fails :wrong_length }
  expect decode(file + [0]) fails :wrong_length
  expect decode(file + [0, 0]) fails :wrong_length
}

test "an impossible header is refused" {
  var file = sample().encode()
  file.store_le32(each(4, 8, 12), each(u32(0), u32(1) << 31, u32.max_value()))
  expect decode(file) fails :bad_header
}

test "a header that promises a huge grid allocates nothing" {
  var file = sample().encode()
  file.store_le32(4, 1 << 23)
  file.store_le32(8, 1 << 23)
  expect decode(file) fails :wrong_length
}

test "another kind of file is refused" {
  expect decode("floor 12 6\nprobe a 1 1 20\n") fails :not_a_grid
}
