// A grid of half-float temperatures, and its file. Every number in the file is little-endian.
//
//   4 bytes    "RIH1"
//   4 bytes    the number of columns
//   4 bytes    the number of rows
//   4 bytes    the side of a cell, in millimeters
//   the rest   2 bytes for each cell, a row at a time: a finite half float, or `no_value`
import half { F16 }
import ./geometry { Extent, Layout }

const magic = "RIH1"
const header_size = 16

// What a blocked cell holds. It's a NaN, so no temperature can be mistaken for it.
pub const no_value = F16.from_bits(0x7e00)

pub data Grid { layout: Layout, cells: List<F16> } where cells.size == layout.cell_count()

// A list of cells' numbers goes a row at a time, and has none twice.
pub spec fn is_increasing(listed: [Size]) -> Bool {
  every second in 0..listed.size {
    every first in 0..second { listed[first] < listed[second] }
  }
}

pub table Damaged | message: Str {
  not_a_grid      | "it isn't a grid file"
  bad_header      | "its header has an impossible size"
  wrong_length    | "its header doesn't match the number of cells that follow"
  bad_cell        | "a cell holds neither a temperature nor the mark for no value"
}

pub fn Grid.encode(self) -> List<u8> {
  // The header's dimensions match the number of cells that follow it.
  claim result.size == 16 + 2 * Int(result.load_le32(4)) * Int(result.load_le32(8))
  claim has_header(result, @layout)

  // Each cell is written bit for bit.
  claim every at, cell in @cells { result.load_le16(16 + 2 * at) == cell.bits() }

  var file = List.filled(header_size + 2 * @cells.size, u8(0))
  file[..4].copy_from(magic)
  file.store_le32(4, u32(@layout.columns))
  file.store_le32(8, u32(@layout.rows))
  file.store_le32(12, u32(@layout.cell_size))
  for at, cell in @cells { file.store_le16(header_size + 2 * at, cell.bits()) }
  file
}

pub fn decode(file: [u8]) -> Grid fails Damaged {
  claim never panics

  // A file is only accepted if its header matches the number of cells that follow.
  claim if succeeds {
    file.size == 16 + 2 * Int(file.load_le32(4)) * Int(file.load_le32(8))
  }

  // The grid has the columns, rows and cell size that the header gives.
  claim if succeeds { has_header(file, result.layout) }

  // Each cell is read bit for bit.
  claim if succeeds {
    every at, cell in result.cells { file.load_le16(16 + 2 * at) == cell.bits() }
  }

  if file.size < header_size or not file.starts_with(magic) { fail :not_a_grid }
  layout = decode_layout(file[..header_size]) else fail :bad_header
  if file.size != header_size + 2 * layout.cell_count() { fail :wrong_length }

  cells = file[header_size..].load_le16s(bits => F16.from_bits(bits))
  if not cells.all(cell => is_finite(cell) or cell == no_value) { fail :bad_cell }
  Grid { layout, cells }
}

// A grid that was written is accepted again, and comes back just as it was.
pub proof fn reads_back(grid: Grid) {
  require every cell in grid.cells { is_valid(cell) }

  claim decode(grid.encode()) == grid
}

// A cell holds a temperature, or the mark for no value.
pub spec fn is_valid(cell: F16) -> Bool { cell.to_f32().is_finite() or cell.bits() == 0x7e00 }

spec fn has_header(file: [u8], layout: Layout) -> Bool {
  file.size >= 16
    and file[..4] == "RIH1".bytes
    and file.load_le32(4) == layout.columns
    and file.load_le32(8) == layout.rows
    and file.load_le32(12) == layout.cell_size
}

fn decode_layout(header: [u8]) -> Layout? {
  require header.size == header_size

  columns = try Extent.of(header.load_le32(4))
  rows = try Extent.of(header.load_le32(8))
  cell_size = try Extent.of(header.load_le32(12))
  Layout.of(columns, rows, cell_size)
}

// The infinities and the NaNs have all of their exponent's bits set.
fn is_finite(cell: F16) -> Bool {
  claim if cell.to_f32().is_finite() { result }

  (cell.bits() & 0x7c00) != 0x7c00
}
