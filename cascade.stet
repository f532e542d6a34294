// Fills the rows of a weighted table's stages, and follows a key through them to its value's rank.
// plan.stet says what the stages are for.

import splitmix
import ./cells { Cells, padding, read_cell }
import ./keys { fingerprint }
import ./layout { max_keys }
import ./peeling { Equation }
import ./plan { Plan, Stage, rows_size }

// Up to one peeling in ten stalls, and a table may have dozens of stages. So each stage gets this
// many tries, or most seeds would fail.
const salt_count = 4

// A key's hash, and the rank of its value.
pub data Ranked { hash: u64, rank: u32 }

// All of the rows share one list, so that a table can be loaded without moving them to others.
pub type Cascade { pub readonly plan: Plan, bytes: List<u8> }
  where bytes.size == rows_size(plan.stages) + padding

data Row { salt: u8, cells: Cells }

pub fn Cascade.from_rows(take plan: Plan, take bytes: List<u8>) -> Cascade {
  require bytes.size == rows_size(plan.stages)

  bytes.grow_by(padding, 0)
  Cascade { plan, bytes }
}

pub fn Cascade.rows(self) -> [u8] { @bytes[..@bytes.size - padding] }

// Returns the rank that a key was solved for. A stranger gets some rank, or none.
pub fn Cascade.rank_of(self, key_hash: u64) -> Int? {
  var rank = 0, start = 0
  for at, stage in @plan.stages {
    if rank < stage.first { break }

    hash = stage_hash(key_hash, at, @bytes[start])
    [a, b, c] = stage.layout.cells_of(hash)
    packed = @bytes[start + 1..]
    word = read_cell(packed, a, stage.width)
      ^ read_cell(packed, b, stage.width)
      ^ read_cell(packed, c, stage.width)
      ^ cells.low_bits(fingerprint(hash), stage.width)

    match stage.role {
      :fingerprint => if word != 0 { return none }
      :filter => if word != 0 { return Int(stage.first) }
      :digit => rank = stage.first + (rank - stage.first) * (1 << stage.width) + Int(word)
    }

    start += stage.row_size()
  }

  rank
}

// Every stage and salt scatters the keys afresh, and different hashes stay different.
fn stage_hash(key_hash: u64, at: Size, salt: u8) -> u64 {
  splitmix.mix(key_hash +% (u64(at) *% 256 +% u64(salt)) *% splitmix.increment)
}

// Returns none if some stage stalls with every salt.
pub fn solve(ranked: [Ranked], take plan: Plan) -> Cascade? {
  require ranked.size <= max_keys

  var rows = List<Row>()
  for _ in plan.stages { rows.push(try next_row(ranked, plan.stages, rows)) }

  var bytes = List<u8>()
  bytes.reserve(Int(rows_size(plan.stages)) + padding)
  for row in rows {
    bytes.push(row.salt)
    bytes.extend(row.cells.packed())
  }

  Cascade.from_rows(plan, bytes)
}

// Solves the stage that comes after those that have rows.
fn next_row(ranked: [Ranked], stages: [Stage], rows: [Row]) -> Row? {
  at = rows.size
  stage = stages[at]
  for salt in u8(0)..salt_count {
    var equations = ranked.filter_map(key => {
      if is_held(key, stages, rows) { equation_for(key, stages, at, salt) } else { none }
    })

    // Peeling is much faster in order of the hashes, and their top bits are enough for that.
    equations.sort_by_int(equation => Int(equation.hash >> 48))
    if peeling.solve(equations, stage.layout, stage.width) is some(solved) {
      return Row { salt, cells: solved }
    }
  }

  none
}

// Whether the stage after those that have rows needs an equation for a key.
fn is_held(key: Ranked, stages: [Stage], rows: [Row]) -> Bool {
  at = rows.size
  if key.rank < stages[at].first or is_filtered(key, stages[at]) { return false }
  if at == 0 or not is_filtered(key, stages[at - 1]) { return true }

  // The filter has already answered this key, unless it matches it by chance.
  row = rows[at - 1]
  hash = stage_hash(key.hash, at - 1, row.salt)
  [a, b, c] = stages[at - 1].layout.cells_of(hash)
  row.cells.get(a) ^ row.cells.get(b) ^ row.cells.get(c) == row.cells.truncate(fingerprint(hash))
}

fn is_filtered(key: Ranked, stage: Stage) -> Bool {
  stage.role == :filter and key.rank == stage.first
}

fn equation_for(key: Ranked, stages: [Stage], at: Size, salt: u8) -> Equation {
  hash = stage_hash(key.hash, at, salt)
  stage = stages[at]

  // The digit is the low bits of this, which are all that the cells keep.
  branch = if stage.role == :digit {
    rank_on_entry(stages, at + 1, key.rank) - stage.first
  } else {
    0
  }

  Equation { hash, word: u64(branch) ^ fingerprint(hash) }
}

// The rank that a lookup has to have when it enters a stage, to end with `final_rank`.
fn rank_on_entry(stages: [Stage], at: Size, final_rank: u32) -> Int {
  var rank = Int(final_rank)
  for later in reverse at..stages.size {
    stage = stages[later]
    if stage.role == :digit and rank >= stage.first {
      rank = stage.first + ((rank - stage.first) >> stage.width)
    }
  }

  rank
}
