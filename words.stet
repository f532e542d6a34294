// Reads the word that a row of cells holds for a key, whether the row is alone or in a stage.

import ./cells { CellsView }
import ./keys { fingerprint }
import ./layout { Layout }

// Combines the three cells that a hash points to, and takes off its fingerprint. A key that the row
// was solved for gets its own word, and any other gets a random one.
pub inline fn read_word(row: CellsView, layout: Layout, hash: u64) -> u64 {
  proved require row.count == layout.cell_count()

  spec places = layout.cells_of(hash)
  claim result
    == row.cell(places[0])
      ^ row.cell(places[1])
      ^ row.cell(places[2])
      ^ cells.low_bits(fingerprint(hash), row.width)
  claim result < 1 << row.width

  [a, b, c] = layout.cells_of(hash)
  row.get(a) ^ row.get(b) ^ row.get(c) ^ cells.low_bits(fingerprint(hash), row.width)
}
