test "a region's lines, zeros and peak are its own" {
  sheet = Sheet(64, 96, List.filled_by(64 * 96, at => if at % 96 == 33 { 0.0 } else { F64(at) }))
  region = Region { row: 32, column: 32, rows: 32, columns: 64 }
  expect sheet.line(region, 1)[..3] == [33.0 * 96.0 + 32.0, 0.0, 33.0 * 96.0 + 34.0]
  expect sheet.zeros_in_line(region, 1) == [2, 0, 0, 0]
  expect sheet.peak(region) == 64.0 * 96.0 - 1.0
  expect sheet.peak(Region { row: 0, column: 32, rows: 32, columns: 32 }) == 31.0 * 96.0 + 63.0
}
