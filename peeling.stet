// Fills a table's cells so that the exclusive-or of each key's three gives the word that it needs.

import ./cells { Cells, Width }
import ./layout { Layout }

// The three cells that `hash` points to have to combine to `word`.
pub data Equation { hash: u64, word: u64 }

// The equations that still use a cell. Their hashes and words are combined by exclusive-or, so when
// only one is left, `sum` is that equation, with no need to look it up.
data Users { count: u32 = 0, sum: Equation = Equation { hash: 0, word: 0 } }

// Returns none if peeling stalls. The equations can be in any order, but it's several times faster
// if they're sorted by hash.
pub fn solve(equations: [Equation], layout: Layout, width: Width) -> Cells? {
  var users = List.filled(layout.cell_count(), Users {})
  for equation in equations {
    for cell in layout.cells_of(equation.hash) {
      users[cell].count += 1
      users[cell].toggle(equation)
    }
  }

  peeled = peel(edit users, layout)
  if peeled.size < equations.size { return none }

  // No equation that was peeled later uses this cell, so setting it spoils none that's been solved.
  var cells = Cells.zeroed(layout.cell_count(), width)
  for cell in reverse peeled {
    equation = users[cell].sum
    [a, b, c] = layout.cells_of(equation.hash)
    cells.xor(cell, equation.word ^ cells.get(a) ^ cells.get(b) ^ cells.get(c))
  }

  cells
}

// Removes equations that have a cell to themselves, until none has. Returns those cells in the
// order that they were peeled, and leaves each one's equation in its `sum`.
fn peel(edit users: [Users], layout: Layout) -> List<u32> {
  var peeled = List<u32>(), pending = List<u32>()
  peeled.reserve(users.size)
  for swept in 0..users.size {
    if users[swept].count != 1 { continue }
    pending.push(u32(swept))
    while pending.pop() is some(cell) {
      if users[cell].count != 1 { continue }
      peeled.push(cell)
      equation = users[cell].sum
      for other in layout.cells_of(equation.hash) {
        users[other].count -= 1
        users[other].toggle(equation)

        // The sweep will come to the cells that are ahead of it.
        if users[other].count == 1 and other < swept { pending.push(u32(other)) }
      }

      users[cell].sum = equation
    }
  }

  peeled
}

fn Users.toggle(edit self, equation: Equation) {
  @sum.hash ^= equation.hash
  @sum.word ^= equation.word
}
