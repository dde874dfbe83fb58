import sim
import ./grid { Choice }

// An axis for the days up to `size`, with `merged` of them to a choice.
fn days(size: Size, merged: Size) -> Axis {
  choices =
    List.filled_by(size.ceil_div(merged), at => Choice { value: i32(at * merged), first: 0 })
  Axis { kind: :program, choices, sweeps: [] }
}

test "each fine cell reads the coarse one that holds it" (_seed: u32) {
  shape = List.filled_by(1 + Sim.below(3), _ => (sim.one_of([1, 3, 16, 33, 70]), 1 + Sim.below(3)))
  fine = shape.map(((size, _)) => days(size, 1))
  coarse = shape.map(((size, merged)) => days(size, merged))

  size = row_size(fine)
  rows = grid.cell_count(fine) / size
  first_row = Sim.below(rows)
  var out = List.filled(min(rows - first_row, 3) * size, i32(-1))
  cells = List.filled_by(grid.cell_count(coarse), cell => i32(cell))
  Projection(fine, coarse).read(cells, first_row * size, edit out)

  for at, found in out {
    var rest = first_row * size + at, expected = 0, run = 1
    for (count, merged) in reverse shape {
      expected += rest % count / merged * run
      rest /= count
      run *= count.ceil_div(merged)
    }

    expect found == expected
  }
}
