// A table's body is its cells, from which a key reads the position of its value in the table's
// list.
//
// It's either a single row of cells, or stages that each have a row. In a single row, the position
// is called the value's code, and in stages it's called its rank. A weighted table always has
// stages. A plain one has them if it sifts out its default's keys, and otherwise has a single row.

part of keyless

type Body = row(SingleRow) | staged(Kind, Cascade)

type SingleRow { layout: Layout, cells: Cells } where cells.count == layout.cell_count()

spec fn Body.suits(self, value_count: KeyCount) -> Bool {
  match self {
    :row(row) => code_width(value_count) <= row.cells.width
    :staged(kind, staged) => staged.plan.rank_count == rank_count_for(kind, value_count)
  }
}

// The fewest bits that give each value a code of its own.
fn code_width(value_count: KeyCount) -> Int {
  claim 0 <= result <= 31 and value_count <= 1 << result
  claim result == 0 or value_count > 1 << (result - 1)

  if value_count == 0 { 0 } else { u64(value_count - 1).bit_width() }
}

// A plain table's stages lead to its default, or to any code of the width that the others need.
fn rank_count_for(kind: Kind, value_count: KeyCount) -> RankCount {
  if kind == :plain and value_count > 1 {
    1 + (1 << code_width(value_count - 1))
  } else {
    value_count
  }
}

inline fn SingleRow.code_of(self, hash: u64) -> Int { Int(read_word(@cells.view(), @layout, hash)) }

spec fn Table.value_for(self, hash: u64) -> Int? {
  match @body {
    :row(SingleRow { layout, cells }) => {
      [a, b, c] = layout.cells_of(hash)
      code = cells.cell(a) ^ cells.cell(b) ^ cells.cell(c) ^ cells.truncate(fingerprint(hash))
      if code < @values.size { @values[code] } else { none }
    }
    :staged(_, staged) => @values.get(try staged.rank_from(0, 0, hash))
  }
}

// The chance that a stranger reads the position of any listed value but the default.
fn Table.chance_of_other_values(self) -> F64 {
  var chance = 0.0, start = 0
  if @default is some(given) {
    for at, value in @values {
      if value != given.value { continue }
      chance += @body.chance_of(start, at)
      start = at + 1
    }
  }

  chance + @body.chance_of(start, @values.size)
}

// The chance that a stranger reads a position in `start..end`.
fn Body.chance_of(self, start: Size, end: Size) -> F64 {
  match self {
    :row(row) => F64(end - start) / 2.0.powi(row.cells.width)
    :staged(_, staged) => staged.plan.chance_of(start, end)
  }
}
