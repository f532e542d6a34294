// Fills the rows of a table's stages, and follows a key through them to its value's rank. A table
// has stages if it's weighted or sifts out its default's keys, and plan.stet says what they do.

part proofs/cascade

import splitmix
import ./cells { Cells, CellsView, padding }
import ./keys { fingerprint }
import ./layout { max_keys }
import ./peeling { Equation }
import ./plan { Plan, Stage, StageWidth, rows_size }
import ./words { read_word }

// Up to one peeling in ten stalls, and a table may have dozens of stages. So each stage gets this
// many tries, or most seeds would fail.
const salt_count = 4

// A key's hash, and the rank of its value.
pub data Ranked { hash: u64, rank: u32 }

// All of the rows share one list, so that a table can be loaded without moving them to others.
pub type Cascade { pub readonly plan: Plan, bytes: List<u8> }
  where bytes.size == rows_size(plan.stages) + padding
  // The padding stays empty, so two cascades with the same plan and rows are equal.
  claim every at in @bytes.size - padding..@bytes.size { @bytes[at] == 0 }

data StageRow { salt: u8, cells: Cells }

pub fn Cascade.from_rows(take planned: Plan, take bytes: List<u8>) -> Cascade {
  require bytes.size == rows_size(planned.stages)
  claim result.plan == old planned and result.rows() == old bytes

  bytes.grow_by(padding, 0)
  Cascade { plan: planned, bytes }
}

pub fn Cascade.rows(self) -> [u8] { @bytes[..@bytes.size - padding] }

// Returns the rank that a key was solved for. A stranger gets some rank, or none.
pub fn Cascade.rank_of(self, key_hash: u64) -> Int? {
  claim never panics
  claim result == @rank_from(0, 0, key_hash)
  claim if result is some(rank) { 0 <= rank < @plan.rank_count }

  var rank = 0, start = 0
  for at, stage in @plan.stages {
    invariant start == row_start(@plan.stages, at)
    invariant 0 <= rank < plan.count_ranks(@plan.stages[..at])
    invariant @rank_from(at, rank, key_hash) == @rank_from(0, 0, key_hash)

    // Each pass takes one step of the slow lookup.
    proof unfold @rank_from(at, rank, key_hash)
    if rank < stage.first { break }

    hash = stage_hash(key_hash, at, @bytes[start])
    row = CellsView {
      count: stage.layout.cell_count(),
      width: stage.width,
      bytes: @bytes[start + 1..],
    }

    word = read_word(row, stage.layout, hash)
    prove word == @word_at(at, key_hash) and word < 1 << stage.width

    // The next rank is one of the plan's, so it can't overflow.
    prove plan.count_ranks(@plan.stages[..at + 1]) <= @plan.rank_count
    match stage.role {
      :fingerprint => if word != 0 { return none }
      :filter => if word != 0 { return Int(stage.first) }
      :digit => rank = stage.first + (rank - stage.first) * (1 << stage.width) + Int(word)
    }

    start += stage.row_size()
  }

  rank
}

// Every stage and salt scatters the keys afresh, and different hashes stay different.
fn stage_hash(key_hash: u64, at: Size, salt: u8) -> u64 {
  splitmix.mix(key_hash +% (u64(at) *% 256 +% u64(salt)) *% splitmix.increment)
}

// Returns none if some stage stalls with every salt.
pub fn solve(ranked: [Ranked], take planned: Plan) -> Cascade? {
  proved require ranked.size <= max_keys and every key in ranked { key.rank < planned.rank_count }
  proved require rows_size(planned.stages) <= 1 << 40
  claim never panics
  claim terminates
  claim if result is some(solved) {
    solved.plan == old planned
      and every key in ranked { solved.rank_from(0, 0, key.hash) == Int(key.rank) }
  }

  var rows = List<StageRow>()
  for at in 0..planned.stages.size {
    invariant rows.size == at and fit(rows, planned.stages)

    // Each row so far gives every key that it holds the word that the key needs.
    invariant every key in ranked { is_served(key, planned.stages, rows) }

    rows.push(try next_row(ranked, planned, rows))
  }

  bytes = packed_rows(rows, planned.stages)
  solved = Cascade.from_rows(planned, bytes)
  prove every key in ranked { solved.rank_from(0, 0, key.hash) == Int(key.rank) } by {
    entry_rank_is_in_range(solved.plan, 0, key.rank)
    key_ends_right(solved, rows, key, 0)
  }

  solved
}

fn packed_rows(rows: [StageRow], stages: [Stage]) -> List<u8> {
  proved require rows.size == stages.size and fit(rows, stages) and rows_size(stages) <= 1 << 40
  claim result.size == rows_size(stages) and has_rows(result, rows, stages)

  var bytes = List<u8>()
  bytes.reserve(Int(rows_size(stages)) + padding)
  for at, row in rows {
    invariant bytes.size == row_start(stages, at) and has_rows(bytes, rows[..at], stages)

    bytes.push(row.salt)
    bytes.extend(row.cells.packed())
  }

  bytes
}

// Solves the stage that comes after those that have rows.
fn next_row(ranked: [Ranked], planned: Plan, rows: [StageRow]) -> StageRow? {
  proved require ranked.size <= max_keys and every key in ranked { key.rank < planned.rank_count }
  proved require rows.size < planned.stages.size and fit(rows, planned.stages)
  claim if result is some(row) {
    row.cells.count == planned.stages[rows.size].layout.cell_count()
      and row.cells.width == planned.stages[rows.size].width
      and every key in ranked {
        if needs_equation(key, planned.stages, rows, rows.size) {
          row.word(planned.stages[rows.size], rows.size, key.hash)
            == wanted_word(planned.stages, rows.size, key.rank)
        }
      }
  }

  stage = planned.stages[rows.size]
  for salt in u8(0)..salt_count {
    equations = stage_equations(ranked, planned, rows, salt)
    row = StageRow {
      salt,
      cells: peeling.solve(equations, stage.layout, stage.width) else continue,
    }

    prove every key in ranked {
      if needs_equation(key, planned.stages, rows, rows.size) {
        row.word(stage, rows.size, key.hash) == wanted_word(planned.stages, rows.size, key.rank)
      }
    } by {
      if equations.find_where(
        equation => is_equation_for(equation, key, planned.stages, rows.size, salt)
      ) is some(k) {
        gives_wanted_word(row, equations[k], key, planned.stages, rows.size)
      }
    }

    return row
  }

  none
}

fn stage_equations(ranked: [Ranked], planned: Plan, rows: [StageRow], salt: u8) -> List<Equation> {
  proved require every key in ranked { key.rank < planned.rank_count }
  proved require rows.size < planned.stages.size and fit(rows, planned.stages)
  claim result.size <= ranked.size
  claim has_needed_equations(result, ranked, planned.stages, rows, salt)

  var equations = ranked.filter_map(key => {
    if is_held(key, planned.stages, rows) {
      equation_for(key, planned, rows.size, salt)
    } else {
      none
    }
  })

  // A user's release needs this step, though the package's own doesn't.
  prove has_needed_equations(equations, ranked, planned.stages, rows, salt)

  // Peeling is much faster in order of the hashes, and their top bits are enough for that.
  equations.sort_by_int(equation => Int(equation.hash >> 48))
  equations
}

// Whether the stage after those that have rows needs an equation for a key.
fn is_held(key: Ranked, stages: [Stage], rows: [StageRow]) -> Bool {
  proved require rows.size < stages.size and fit(rows, stages)
  claim result == needs_equation(key, stages, rows, rows.size)

  at = rows.size
  if key.rank < stages[at].first or is_filtered(key, stages[at]) { return false }
  if at == 0 or not is_filtered(key, stages[at - 1]) { return true }

  // The filter has already answered this key, unless it matches it by chance.
  row = rows[at - 1]
  hash = stage_hash(key.hash, at - 1, row.salt)
  word = read_word(row.cells.view(), stages[at - 1].layout, hash)
  word == 0
}

fn is_filtered(key: Ranked, stage: Stage) -> Bool {
  stage.role == :filter and key.rank == stage.first
}

fn equation_for(key: Ranked, planned: Plan, at: Size, salt: u8) -> Equation {
  proved require at < planned.stages.size
    and planned.stages[at].first <= key.rank < planned.rank_count
  claim never panics
  claim is_equation_for(result, key, planned.stages, at, salt)

  hash = stage_hash(key.hash, at, salt)
  stage = planned.stages[at]
  proof entry_rank_is_in_range(planned, at + 1, key.rank)

  // The digit is the low bits of this, which are all that the cells keep.
  branch = if stage.role == :digit {
    rank_on_entry(planned.stages, at + 1, key.rank) - stage.first
  } else {
    0
  }

  equation = Equation { hash, word: u64(branch) ^ fingerprint(hash) }
  proof asks_for_wanted_word(equation, u64(branch), key, planned.stages, at, salt)
  equation
}

// The rank that a lookup has to have when it enters a stage, to end with `final_rank`.
fn rank_on_entry(stages: [Stage], at: Size, final_rank: u32) -> Int {
  proved require at <= stages.size
  claim never panics
  claim result == entry_rank(stages, at, final_rank) and 0 <= result <= final_rank

  var rank = Int(final_rank)
  for later in reverse at..stages.size {
    stage = stages[later]
    if stage.role == :digit and rank >= stage.first {
      rank = stage.first + ((rank - stage.first) >> stage.width)
    }
  }

  rank
}
