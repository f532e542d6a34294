// Fills a table's cells so that the exclusive-or of each key's three gives the word that it needs.

part proofs/peeling

import ./cells { Cells, Width }
import ./layout { Layout, max_keys }

// The three cells that `hash` points to have to combine to `word`.
pub data Equation { hash: u64, word: u64 }

// The equations that still use a cell. Their hashes and words are combined by exclusive-or, so when
// only one is left, `sum` is that equation, with no need to look it up.
data Users { count: u32 = 0, sum: Equation = Equation { hash: 0, word: 0 } }

// Returns none if peeling stalls. The equations can be in any order, but it's several times faster
// if they're sorted by hash.
pub fn solve(equations: [Equation], layout: Layout, width: Width) -> Cells? {
  require equations.size <= max_keys
  claim never panics
  claim terminates
  claim (result is none) == has_knot(equations, layout)
  claim if result is some(cells) {
    cells.count == layout.cell_count()
      and cells.width == width
      and every equation in equations { is_solved(equation, cells, layout) }
  }

  var users = users_of(equations, layout)
  peeled = peel(edit users, layout, proof_only(equations))
  if peeled.size < equations.size { return none }
  fill(peeled, users, layout, width)
}

pub spec fn is_solved(equation: Equation, cells: Cells, layout: Layout) -> Bool {
  opaque
  [a, b, c] = layout.cells_of(equation.hash)
  cells.cell(a) ^ cells.cell(b) ^ cells.cell(c) == cells.truncate(equation.word)
}

// A knot is some of the equations, given by their positions, of which none has a cell that the rest
// don't use. Peeling can't remove any of them, in whatever order it goes.
pub spec fn is_knot(knot: [Int], equations: [Equation], layout: Layout) -> Bool {
  knot.size > 0 and (every at in knot { 0 <= at < equations.size }) and every at in knot {
    every cell: Int {
      if layout.points_to(equations[at].hash, cell) {
        any other in knot {
          other != at and layout.points_to(equations[other].hash, cell)
        }
      }
    }
  }
}

pub spec fn has_knot(equations: [Equation], layout: Layout) -> Bool {
  opaque
  any knot: List<Int> { is_knot(knot, equations, layout) }
}

fn users_of(equations: [Equation], layout: Layout) -> List<Users> {
  proved require equations.size <= max_keys
  claim result.size == layout.cell_count() and is_tallied(result, equations, layout, [])

  var users = List.filled(layout.cell_count(), Users {})
  for at, equation in equations {
    invariant every cell in 0..users.size {
      is_tally(users[cell], tally(equations, layout, [], cell, at))
    }

    add_user(edit users, layout, equation)
  }

  users
}

inline fn add_user(edit users: [Users], layout: Layout, equation: Equation) {
  proved require users.size == layout.cell_count()
  proved require every cell in 0..users.size { users[cell].count < max_keys }
  claim is_changed(old users, users, layout, equation, 1)

  for cell in layout.cells_of(equation.hash) {
    users[cell].count += 1
    users[cell].toggle(equation)
  }
}

// Removes equations that have a cell to themselves, until none has. Returns those cells in the
// order that they were peeled, and leaves each one's equation in its `sum`.
fn peel(edit users: [Users], layout: Layout, equations: ProofOnly<List<Equation>>) -> List<u32> {
  proved require users.size == layout.cell_count() and equations.size <= max_keys
  proved require is_tallied(users, equations, layout, [])
  claim is_peeling_order(result, users, layout)
  claim if result.size >= equations.size { has_all(result, users, equations) }
  claim (result.size < equations.size) == has_knot(equations, layout)

  var peeled = List<u32>(), pending = List<u32>()
  peeled.reserve(users.size)

  // The positions of the equations that have been peeled, in order.
  spec var taken: List<Int> = []
  for swept in 0..users.size {
    // The sweep only moves on when no cell is waiting to be peeled.
    invariant pending.size == 0 and is_progress(users, peeled, equations, layout, taken)

    // Nothing behind the sweep can be peeled, so at the end, whatever is left is a knot.
    invariant every passed in 0..swept { users[passed].count != 1 }

    if users[swept].count != 1 { continue }
    pending.push(u32(swept))
    while pending.pop() is some(cell) {
      invariant is_progress(users, peeled, equations, layout, taken)
      invariant every waiting in pending { waiting <= swept }
      invariant users[swept].count <= 1
      invariant every passed in 0..=swept { users[passed].count != 1 or pending.has(u32(passed)) }

      spec left = equations.size - peeled.size

      decreases (left, pending.size)

      if users[cell].count != 1 { continue }
      spec before = users
      spec earlier = peeled
      spec position = user_of(equations, layout, taken, cell, equations.size)
      proof can_be_peeled(users, peeled, equations, layout, taken, cell, position)
      peeled.push(cell)
      equation = users[cell].sum
      remove_user(edit users, edit pending, layout, equation, swept)
      spec removed = users
      users[cell].sum = equation
      proof peels_one(before, removed, users, earlier, equations, layout, taken, cell, position)
      spec taken = taken + [position]
    }
  }

  proof {
    ends_peeling(users, peeled, equations, layout, taken)
    if peeled.size < equations.size {
      the_rest_are_a_knot(users, peeled, equations, layout, taken)
    } else {
      no_knot_is_peeled(users, peeled, equations, layout, taken)
    }
  }

  peeled
}

inline fn remove_user(
  edit users: [Users],
  edit pending: List<u32>,
  layout: Layout,
  equation: Equation,
  swept: Size,
) {
  proved require users.size == layout.cell_count()
  proved require every cell in 0..users.size {
    if layout.points_to(equation.hash, cell) { users[cell].count > 0 }
  }

  claim is_changed(old users, users, layout, equation, -1)
  claim pending.size <= old pending.size + 3
  claim every waiting in pending { waiting < swept or (old pending).has(waiting) }
  claim every waiting in old pending { pending.has(waiting) }
  claim every cell in 0..min(swept, users.size) {
    if layout.points_to(equation.hash, cell) and users[cell].count == 1 { pending.has(u32(cell)) }
  }

  for cell in layout.cells_of(equation.hash) {
    users[cell].count -= 1
    users[cell].toggle(equation)

    // The sweep will come to the cells that are ahead of it.
    if users[cell].count == 1 and cell < swept { pending.push(u32(cell)) }
  }
}

// Solves the peeled equations, from the last to the first.
fn fill(peeled: [u32], users: [Users], layout: Layout, width: Width) -> Cells {
  proved require users.size == layout.cell_count() and is_peeling_order(peeled, users, layout)
  claim result.count == layout.cell_count() and result.width == width
  claim every cell in peeled { is_solved(users[cell].sum, result, layout) }

  // No equation that was peeled later uses this cell, so setting it spoils none that's been solved.
  var cells = Cells.zeroed(layout.cell_count(), width)
  for at, cell in reverse peeled {
    invariant every later in at..peeled.size { is_solved(users[peeled[later]].sum, cells, layout) }

    spec before = cells
    equation = users[cell].sum
    [a, b, c] = layout.cells_of(equation.hash)
    cells.xor(cell, equation.word ^ cells.get(a) ^ cells.get(b) ^ cells.get(c))
    proof {
      gets_solved(equation, before, cells, layout, cell)
      prove every later in at + 1..peeled.size {
        is_solved(users[peeled[later]].sum, cells, layout)
      } by {
        stays_solved(users[peeled[later]].sum, before, cells, layout, cell)
      }
    }
  }

  cells
}

fn Users.toggle(edit self, equation: Equation) {
  @sum.hash ^= equation.hash
  @sum.word ^= equation.word
}
