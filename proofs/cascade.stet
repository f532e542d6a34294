// Why a key that's followed through the solved stages ends with its own rank: it enters each stage
// with the rank that `rank_on_entry` gives, which is 0 for the first.

part of cascade

spec fn row_start(stages: [Stage], at: Int) -> Int {
  require 0 <= at <= stages.size

  stages[..at].sum(stage => stage.row_size())
}

// What a key reads from a stage's salt and packed cells.
spec fn word_in(packed: [u8], salt: u8, stage: Stage, at: Size, key_hash: u64) -> u64 {
  opaque
  hash = stage_hash(key_hash, at, salt)
  [a, b, c] = stage.layout.cells_of(hash)
  cells.number_at(packed, a * stage.width, stage.width)
    ^ cells.number_at(packed, b * stage.width, stage.width)
    ^ cells.number_at(packed, c * stage.width, stage.width)
    ^ cells.low_bits(fingerprint(hash), stage.width)
}

spec fn Cascade.word_at(self, at: Size, key_hash: u64) -> u64 {
  opaque
  start = row_start(@plan.stages, min(at, @plan.stages.size))
  if at >= @plan.stages.size or not (0 <= start < @bytes.size) { return 0 }
  word_in(@bytes[start + 1..], @bytes[start], @plan.stages[at], at, key_hash)
}

// Where a lookup ends, if it enters a stage with this rank.
pub spec fn Cascade.rank_from(self, at: Size, rank: Int, key_hash: u64) -> Int? {
  opaque

  decreases @plan.stages.size - at

  if at >= @plan.stages.size or rank < @plan.stages[at].first { return rank }
  stage = @plan.stages[at]
  word = @word_at(at, key_hash)
  if stage.role == :digit {
    return @rank_from(
      at + 1,
      stage.first + (rank - stage.first) * (1 << stage.width) + word,
      key_hash,
    )
  }

  if word == 0 { return @rank_from(at + 1, rank, key_hash) }
  if stage.role == :filter { Int(stage.first) } else { none }
}

spec fn StageRow.word(self, stage: Stage, at: Size, key_hash: u64) -> u64 {
  opaque
  hash = stage_hash(key_hash, at, @salt)
  [a, b, c] = stage.layout.cells_of(hash)
  @cells.cell(a) ^ @cells.cell(b) ^ @cells.cell(c) ^ @cells.truncate(fingerprint(hash))
}

spec fn fit(rows: [StageRow], stages: [Stage]) -> Bool {
  rows.size <= stages.size and every at in 0..rows.size {
    rows[at].cells.count == stages[at].layout.cell_count()
      and rows[at].cells.width == stages[at].width
  }
}

spec fn entry_rank(stages: [Stage], at: Int, final_rank: Int) -> Int {
  decreases stages.size - at

  if not (0 <= at < stages.size) { return final_rank }
  stage = stages[at]
  rank = entry_rank(stages, at + 1, final_rank)
  if stage.role == :digit and rank >= stage.first {
    stage.first + (rank - stage.first) / (1 << stage.width)
  } else {
    rank
  }
}

// What a stage has to give for a key that it holds.
spec fn wanted_word(stages: [Stage], at: Size, final_rank: Int) -> Int {
  if at < stages.size and stages[at].role == :digit {
    (entry_rank(stages, at + 1, final_rank) - stages[at].first) % (1 << stages[at].width)
  } else {
    0
  }
}

// The stage before this one is a filter that has answered the key.
spec fn is_answered(key: Ranked, stages: [Stage], rows: [StageRow], at: Size) -> Bool {
  0 < at <= min(rows.size, stages.size)
    and is_filtered(key, stages[at - 1])
    and rows[at - 1].word(stages[at - 1], at - 1, key.hash) != 0
}

spec fn needs_equation(key: Ranked, stages: [Stage], rows: [StageRow], at: Size) -> Bool {
  at < stages.size
    and key.rank >= stages[at].first
    and not is_filtered(key, stages[at])
    and not is_answered(key, stages, rows, at)
}

spec fn is_served(key: Ranked, stages: [Stage], rows: [StageRow]) -> Bool {
  every at in 0..rows.size {
    if needs_equation(key, stages, rows, at) {
      rows[at].word(stages[at], at, key.hash) == wanted_word(stages, at, key.rank)
    }
  }
}

// `bytes` starts with each of the rows in turn.
spec fn has_rows(bytes: [u8], rows: [StageRow], stages: [Stage]) -> Bool {
  rows.size <= stages.size
    and every at in 0..rows.size { has_row(bytes, row_start(stages, at), rows[at]) }
}

spec fn has_row(bytes: [u8], start: Int, row: StageRow) -> Bool {
  0 <= start < bytes.size
    and bytes[start] == row.salt
    and row.cells.packed().is_prefix_of(bytes[start + 1..])
}

proof fn entry_rank_is_in_range(planned: Plan, at: Size, final_rank: Int) {
  require at <= planned.stages.size, 0 <= final_rank < planned.rank_count

  spec stages = planned.stages
  spec rank = entry_rank(stages, at, final_rank)
  claim 0 <= rank < plan.count_ranks(stages[..at])
  claim if at < stages.size {
    if final_rank < stages[at].first { rank == final_rank } else { rank >= stages[at].first }
  }

  decreases planned.stages.size - at

  if at < stages.size { entry_rank_is_in_range(planned, at + 1, final_rank) }
}

spec fn is_equation_for(
  equation: Equation,
  key: Ranked,
  stages: [Stage],
  at: Size,
  salt: u8,
) -> Bool {
  opaque
  at < stages.size
    and equation.hash == stage_hash(key.hash, at, salt)
    and cells.low_bits(equation.word, stages[at].width)
        ^ cells.low_bits(fingerprint(equation.hash), stages[at].width)
      == wanted_word(stages, at, key.rank)
}

// Each key that the next stage holds has its equation.
spec fn has_needed_equations(
  equations: [Equation],
  ranked: [Ranked],
  stages: [Stage],
  rows: [StageRow],
  salt: u8,
) -> Bool {
  every key in ranked {
    if needs_equation(key, stages, rows, rows.size) {
      any equation in equations { is_equation_for(equation, key, stages, rows.size, salt) }
    }
  }
}

proof fn mask_cancels(branch: u64, print: u64, width: StageWidth) {
  claim cells.low_bits(branch ^ print, width) ^ cells.low_bits(print, width)
    == cells.low_bits(branch, width) by bits
  claim cells.low_bits(branch, width) == branch % (1 << width)
}

proof fn asks_for_wanted_word(
  equation: Equation,
  branch: u64,
  key: Ranked,
  stages: [Stage],
  at: Size,
  salt: u8,
) {
  require at < stages.size, equation.hash == stage_hash(key.hash, at, salt)
  require equation.word == branch ^ fingerprint(equation.hash)
  require branch % (1 << stages[at].width) == wanted_word(stages, at, key.rank)
  claim is_equation_for(equation, key, stages, at, salt)

  width = stages[at].width
  mask_cancels(branch, fingerprint(equation.hash), width)
}

proof fn gives_wanted_word(
  row: StageRow,
  equation: Equation,
  key: Ranked,
  stages: [Stage],
  at: Size,
) {
  require at < stages.size, row.cells.width == stages[at].width
  require is_equation_for(equation, key, stages, at, row.salt)
  require peeling.is_solved(equation, row.cells, stages[at].layout)
  claim row.word(stages[at], at, key.hash) == wanted_word(stages, at, key.rank)
}

proof fn word_is_packed(solved: Cascade, rows: [StageRow], at: Size, key_hash: u64) {
  require fit(rows, solved.plan.stages),
    has_rows(solved.bytes, rows, solved.plan.stages),
    at < rows.size
  claim solved.word_at(at, key_hash) == rows[at].word(solved.plan.stages[at], at, key_hash)

  stage = solved.plan.stages[at]
  packed = solved.bytes[row_start(solved.plan.stages, at) + 1..]
  [a, b, c] = stage.layout.cells_of(stage_hash(key_hash, at, rows[at].salt))
  cells.cell_is_packed(rows[at].cells, packed, a)
  cells.cell_is_packed(rows[at].cells, packed, b)
  cells.cell_is_packed(rows[at].cells, packed, c)
}

proof fn key_ends_right(solved: Cascade, rows: [StageRow], key: Ranked, at: Size) {
  spec stages = solved.plan.stages

  require rows.size == stages.size, fit(rows, stages), has_rows(solved.bytes, rows, stages)
  require key.rank < solved.plan.rank_count, is_served(key, stages, rows)
  require at <= stages.size, not is_answered(key, stages, rows, at)

  claim solved.rank_from(at, entry_rank(stages, at, key.rank), key.hash) == Int(key.rank)

  decreases solved.plan.stages.size - at

  entry_rank_is_in_range(solved.plan, at, key.rank)
  if at == stages.size { return }
  word_is_packed(solved, rows, at, key.hash)
  if not is_answered(key, stages, rows, at + 1) { key_ends_right(solved, rows, key, at + 1) }
}
