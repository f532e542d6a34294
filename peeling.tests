import splitmix
import ./slow_models

fn random_equations(count: Size, seed: u64) -> List<Equation> {
  var state = splitmix.mix(seed)
  List.filled_by(count, _ => Equation {
    hash: splitmix.next(edit state),
    word: splitmix.next(edit state),
  })
}

fn is_solution(cells: Cells, equations: [Equation], layout: Layout) -> Bool {
  equations.all(equation => {
    [a, b, c] = layout.cells_of(equation.hash)
    cells.get(a) ^ cells.get(b) ^ cells.get(c) == equation.word % u64(2).pow(cells.width)
  })
}

type Few = u32 where 1 <= it <= 6

// These layouts are so crowded that many of them stall.
test "it solves exactly what the slow model of peeling can" (
  segment_size: Few,
  window_count: Few,
  width: Width,
  seed: u64,
) {
  layout = Layout.of(segment_size, window_count) else panic("a small layout is possible")
  for count in 0..=layout.cell_count() {
    equations = random_equations(count, seed)
    solved = solve(equations, layout, width)
    expect (solved is not none)
      == slow_models.can_peel(equations.map(equation => layout.cells_of(equation.hash)))
    if solved is some(cells) { expect is_solution(cells, equations, layout) }
  }
}

test "equations with the same hash stall, however many there are" {
  equations = List.filled_by(each(2, 3, 257), i => Equation { hash: 77, word: u64(i) })
  expect solve(equations, Layout.for_keys(1000), 9) is none
}

test "a hash of zero is like any other" {
  equations = [Equation { hash: 0, word: 5 }, Equation { hash: u64.max_value(), word: 0 }]
  layout = Layout.for_keys(2)
  expect solve(equations, layout, 3) is some(cells) and is_solution(cells, equations, layout)
}

test "few seeds stall" {
  (count, seeds) =
    each((2, 200), (10, 200), (50, 200), (300, 200), (2000, 100), (19_999, 20), (20_000, 20))
  layout = Layout.for_keys(count)
  var stalls = 0
  for seed in 0..seeds {
    stalls += Int(solve(random_equations(count, u64(seed)), layout, 1) is none)
  }

  expect stalls <= seeds / 10
}
