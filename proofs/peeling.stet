// Why peeling solves the equations. `taken` lists the positions of those that have been peeled so
// far, and each cell's Users stays equal to a tally, made from scratch, of the others that use it.

part of peeling

spec data Tally { count: Int, hash: u64, word: u64 }

// Whether the equation at a position is still there, and uses a cell.
spec fn is_user(equations: [Equation], layout: Layout, taken: [Int], cell: Int, at: Int) -> Bool {
  0 <= at < equations.size and not taken.has(at) and layout.points_to(equations[at].hash, cell)
}

// Adds up a cell's users among the first `end` equations.
spec fn tally(equations: [Equation], layout: Layout, taken: [Int], cell: Int, end: Int) -> Tally {
  opaque

  claim 0 <= result.count <= max(end, 0)
  claim if result.count == 0 { result.hash == 0 and result.word == 0 }

  if end <= 0 { return Tally { count: 0, hash: 0, word: 0 } }
  rest = tally(equations, layout, taken, cell, end - 1)
  if not is_user(equations, layout, taken, cell, end - 1) { return rest }
  last = equations[end - 1]
  Tally { count: rest.count + 1, hash: rest.hash ^ last.hash, word: rest.word ^ last.word }
}

// The position of the last of those users, if there are any.
spec fn user_of(equations: [Equation], layout: Layout, taken: [Int], cell: Int, end: Int) -> Int {
  opaque

  claim if tally(equations, layout, taken, cell, end).count > 0 {
    is_user(equations, layout, taken, cell, result)
  }

  if end <= 0 { return 0 }
  proof unfold tally(equations, layout, taken, cell, end)
  if is_user(equations, layout, taken, cell, end - 1) { return end - 1 }
  user_of(equations, layout, taken, cell, end - 1)
}

spec fn is_tally(users: Users, total: Tally) -> Bool {
  users.count == total.count and users.sum.hash == total.hash and users.sum.word == total.word
}

// A cell with no users may hold the equation that was peeled from it.
spec fn is_tallied(users: [Users], equations: [Equation], layout: Layout, taken: [Int]) -> Bool {
  every cell in 0..users.size {
    total = tally(equations, layout, taken, cell, equations.size)
    users[cell].count == total.count and (total.count == 0 or is_tally(users[cell], total))
  }
}

// An equation has been added to its three cells, if `step` is 1, or removed from them, if it's -1.
spec fn is_changed(
  before: [Users],
  after: [Users],
  layout: Layout,
  equation: Equation,
  step: Int,
) -> Bool {
  after.size == before.size and every cell in 0..after.size {
    if layout.points_to(equation.hash, cell) {
      after[cell].count == before[cell].count + step
        and after[cell].sum.hash == before[cell].sum.hash ^ equation.hash
        and after[cell].sum.word == before[cell].sum.word ^ equation.word
    } else {
      after[cell] == before[cell]
    }
  }
}

// Each cell is used by the equation that it holds, and by none that was peeled later.
spec fn is_peeling_order(peeled: [u32], users: [Users], layout: Layout) -> Bool {
  (every k in 0..peeled.size {
    peeled[k] < users.size and layout.points_to(users[peeled[k]].sum.hash, peeled[k])
  })
    and every later in 0..peeled.size {
      every k in 0..later {
        not layout.points_to(users[peeled[later]].sum.hash, peeled[k])
      }
    }
}

spec fn has_all(peeled: [u32], users: [Users], equations: [Equation]) -> Bool {
  every equation in equations {
    any cell in peeled { cell < users.size and users[cell].sum == equation }
  }
}

// How many of the first `end` equations haven't been peeled.
spec fn count_left(taken: [Int], end: Int) -> Int {
  claim result >= 0
  claim (result == 0) == every at in 0..end { taken.has(at) }

  if end <= 0 { 0 } else { count_left(taken, end - 1) + Int(not taken.has(end - 1)) }
}

// All that holds between one equation being peeled and the next.
spec fn is_progress(
  users: [Users],
  peeled: [u32],
  equations: [Equation],
  layout: Layout,
  taken: [Int],
) -> Bool {
  opaque
  is_tallied(users, equations, layout, taken)
    and is_peeling_order(peeled, users, layout)
    and taken.size == peeled.size
    and taken.size + count_left(taken, equations.size) == equations.size
    and every k in 0..peeled.size {
      0 <= taken[k] < equations.size
        and users[peeled[k]].count == 0
        and users[peeled[k]].sum == equations[taken[k]]
    }
}

// Peeling an equation takes it out of the tally of each cell that it uses.
proof fn tally_without(
  equations: [Equation],
  layout: Layout,
  taken: [Int],
  cell: Int,
  at: Int,
  end: Int,
) {
  spec before = tally(equations, layout, taken, cell, end)
  spec after = tally(equations, layout, taken + [at], cell, end)
  claim if at < end and is_user(equations, layout, taken, cell, at) {
    after.count == before.count - 1
      and after.hash == before.hash ^ equations[at].hash
      and after.word == before.word ^ equations[at].word
  } else {
    after == before
  }

  if end <= 0 { return }
  tally_without(equations, layout, taken, cell, at, end - 1)
  if 0 <= at < end <= equations.size {
    rest = tally(equations, layout, taken, cell, end - 1)
    xor_in_any_order(rest.hash, equations[at].hash, equations[end - 1].hash)
    xor_in_any_order(rest.word, equations[at].word, equations[end - 1].word)
  }
}

proof fn xor_in_any_order(sum: u64, a: u64, b: u64) {
  claim (sum ^ a) ^ b == (sum ^ b) ^ a and (sum ^ a) ^ a == sum by bits
}

proof fn count_without(taken: [Int], at: Int, end: Int) {
  require at >= 0, not taken.has(at)
  claim count_left(taken + [at], end) == count_left(taken, end) - Int(at < end)

  if end > 0 { count_without(taken, at, end - 1) }
}

// A cell with one user holds that user's equation, and each of the equation's cells counts it.
proof fn can_be_peeled(
  users: [Users],
  peeled: [u32],
  equations: [Equation],
  layout: Layout,
  taken: [Int],
  cell: u32,
  at: Int,
) {
  require is_progress(users, peeled, equations, layout, taken),
    cell < users.size,
    users[cell].count == 1
  require at == user_of(equations, layout, taken, cell, equations.size)
  claim is_user(equations, layout, taken, cell, at) and users[cell].sum == equations[at]
  claim peeled.size < equations.size
  claim every other in 0..users.size {
    if layout.points_to(equations[at].hash, other) { users[other].count > 0 }
  } by {
    tally_without(equations, layout, taken, other, at, equations.size)
  }

  tally_without(equations, layout, taken, cell, at, equations.size)
}

proof fn peels_one(
  before: [Users],
  removed: [Users],
  after: [Users],
  peeled: [u32],
  equations: [Equation],
  layout: Layout,
  taken: [Int],
  cell: u32,
  at: Int,
) {
  require is_progress(before, peeled, equations, layout, taken),
    cell < before.size,
    before[cell].count == 1
  require at == user_of(equations, layout, taken, cell, equations.size)
  require is_changed(before, removed, layout, before[cell].sum, -1)
  require after == removed.with_item_at(cell, Users { count: 0, sum: before[cell].sum })
  claim is_progress(after, peeled + [cell], equations, layout, taken + [at])

  can_be_peeled(before, peeled, equations, layout, taken, cell, at)
  prove every other in 0..after.size {
    total = tally(equations, layout, taken + [at], other, equations.size)
    after[other].count == total.count and (total.count == 0 or is_tally(after[other], total))
  } by {
    tally_without(equations, layout, taken, other, at, equations.size)
  }

  // The cells that were peeled before have no users, so this equation isn't one.
  prove every k in 0..peeled.size {
    not layout.points_to(equations[at].hash, peeled[k]) and after[peeled[k]] == before[peeled[k]]
  }

  count_without(taken, at, equations.size)
}

proof fn ends_peeling(
  users: [Users],
  peeled: [u32],
  equations: [Equation],
  layout: Layout,
  taken: [Int],
) {
  require is_progress(users, peeled, equations, layout, taken)
  claim is_peeling_order(peeled, users, layout)
  claim if peeled.size >= equations.size { has_all(peeled, users, equations) }

  if peeled.size >= equations.size {
    prove every at in 0..equations.size {
      any cell in peeled { cell < users.size and users[cell].sum == equations[at] }
    }
  }
}

// If no cell has just one user, each equation that's left shares all three of its cells.
proof fn the_rest_are_a_knot(
  users: [Users],
  peeled: [u32],
  equations: [Equation],
  layout: Layout,
  taken: [Int],
) {
  require is_progress(users, peeled, equations, layout, taken),
    peeled.size < equations.size <= max_keys
  require users.size == layout.cell_count(), every cell in 0..users.size { users[cell].count != 1 }
  claim has_knot(equations, layout)

  unfold is_progress(users, peeled, equations, layout, taken)
  knot = range_list(0, equations.size).filter(at => not taken.has(at))
  prove every at: Int {
    knot.has(at) == (0 <= at < equations.size and not taken.has(at))
  }

  prove every at in knot {
    every cell: Int {
      if layout.points_to(equations[at].hash, cell) {
        any other in knot {
          other != at and layout.points_to(equations[other].hash, cell)
        }
      }
    }
  } by {
    tally_without(equations, layout, taken, cell, at, equations.size)
    other = user_of(equations, layout, taken + [at], cell, equations.size)
    prove knot.has(other)
  }

  prove is_knot(knot, equations, layout)
}

proof fn no_knot_is_peeled(
  users: [Users],
  peeled: [u32],
  equations: [Equation],
  layout: Layout,
  taken: [Int],
) {
  require is_progress(users, peeled, equations, layout, taken), peeled.size >= equations.size
  claim not has_knot(equations, layout)

  prove every knot: List<Int> { not is_knot(knot, equations, layout) } by {
    if is_knot(knot, equations, layout) {
      knot_outlasts(knot, users, peeled, equations, layout, taken, taken.size)
      prove taken.has(knot[0])
    }
  }
}

// The first of a knot to be peeled would have shared its cell with one that was peeled later.
proof fn knot_outlasts(
  knot: [Int],
  users: [Users],
  peeled: [u32],
  equations: [Equation],
  layout: Layout,
  taken: [Int],
  end: Int,
) {
  require is_progress(users, peeled, equations, layout, taken), peeled.size >= equations.size
  require is_knot(knot, equations, layout), 0 <= end <= taken.size
  claim every k in 0..end { not knot.has(taken[k]) }

  if end == 0 { return }
  knot_outlasts(knot, users, peeled, equations, layout, taken, end - 1)
  prove every other in knot {
    other == taken[end - 1] or not layout.points_to(equations[other].hash, peeled[end - 1])
  } by {
    prove taken.has(other)
  }
}

// Two rows of cells are the same, apart from one cell.
spec fn differ_at(before: Cells, after: Cells, cell: Int) -> Bool {
  after.count == before.count
    and after.width == before.width
    and every other in 0..after.count { other == cell or after.cell(other) == before.cell(other) }
}

proof fn gets_solved(equation: Equation, before: Cells, after: Cells, layout: Layout, cell: Int) {
  spec three = layout.cells_of(equation.hash)

  require before.count == layout.cell_count(),
    differ_at(before, after, cell),
    layout.points_to(equation.hash, cell)
  require after.cell(cell)
    == before.cell(cell) ^ before.truncate(
      equation.word ^ before.get(three[0]) ^ before.get(three[1]) ^ before.get(three[2])
    )

  claim is_solved(equation, after, layout)

  mask = (u64(1) << before.width) - 1
  any_cell_mends(
    before.get(three[0]),
    before.get(three[1]),
    before.get(three[2]),
    equation.word,
    mask,
  )
}

// Flipping the bits that are wrong, in any one of three cells, makes them combine to the word.
proof fn any_cell_mends(a: u64, b: u64, c: u64, word: u64, mask: u64) {
  require a == a & mask, b == b & mask, c == c & mask

  spec wrong = (word ^ a ^ b ^ c) & mask
  claim (a ^ wrong) ^ b ^ c == word & mask by bits
  claim a ^ (b ^ wrong) ^ c == word & mask by bits
  claim a ^ b ^ (c ^ wrong) == word & mask by bits
}

proof fn stays_solved(equation: Equation, before: Cells, after: Cells, layout: Layout, cell: Int) {
  require before.count == layout.cell_count(),
    differ_at(before, after, cell),
    not layout.points_to(equation.hash, cell)
  require is_solved(equation, before, layout)
  claim is_solved(equation, after, layout)
}
