part of quick_rows

proof fn fraction_loses_its_zeros(cell: [u8], point: Int, kept: Int) {
  require 0 < point < kept <= cell.size, point + 1 < cell.size, cell[point] == '.'
  require point == 1 or cell[0] != '0', every k, byte in cell { k == point or byte.is_digit() }
  require cell[kept - 1] != '0', every k in kept..cell.size { cell[k] == '0' }
  claim entries.shortest_number(cell) == cell[..if kept == point + 1 { point } else { kept }]
}
