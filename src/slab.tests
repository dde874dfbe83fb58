import sim
import ./grid { Choice }

fn any_axis(size: Size) -> Axis {
  repeats = sim.one_of([1, 1, min(2, size)])
  step = size / repeats
  lines =
    List.filled_by(Sim.below(3), _ => List.filled_by(2 + Sim.below(2), _ => u32(Sim.below(step))))
  Axis {
    kind: :served,
    choices: List.filled_by(size, at => Choice {
      value: 0,
      first: if at == 0 { 0 } else { i32(Sim.below(999)) },
    }),
    sweeps: [Sweep { id: 0, lines, repeats, step }],
  }
}

// The sizes fall on both sides of a vector's width.
fn any_axes() -> List<Axis> {
  var axes = List<Axis>(), run: Size = 1
  for _ in 0..1 + Sim.below(4) {
    size = if run > 600 { 1 } else { sim.one_of([1, 2, 5, 31, 63, 64, 65]) }
    axes.insert(0, Axis { ..any_axis(size), run })
    run *= size
  }

  axes
}

fn plain_gap(cells: [Delay], axis: Axis, sweep: Sweep) -> Delay {
  var widest: Delay = 0
  for origin in 0..cells.size {
    if origin / axis.run % axis.size() != 0 { continue }
    for repeat in 0..sweep.repeats {
      for line in sweep.lines {
        found = line.map(position => cells[origin + (position + repeat * sweep.step) * axis.run])
        for one in found {
          for other in found { widest = max(widest, one - other) }
        }
      }
    }
  }

  widest
}

test "every line is swept, wherever its one late release is" (_seed: u32) {
  axes = any_axes()
  var cells = List.filled(grid.cell_count(axes), Delay(7))
  for _ in 0..1 + Sim.below(30) {
    cells[sim.one_of([cells.size - 1, Sim.below(cells.size)])] = Delay(Sim.below(65_536))
  }

  expected = axes.map(axis => plain_gap(cells, axis, axis.sweeps[0]))
  expect gaps(cells, axes) == expected
  expect gaps(cells.map(delay => u16(delay)), axes) == expected
}

test "the search finds the cell with the first combination" (_seed: u32) {
  axes = any_axes()
  count = grid.cell_count(axes)
  passing = List.filled_by(Sim.below(5), _ => Sim.below(count))
  found = first_where(axes, cell => passing.has(cell))
  expect found?.first == passing.map(cell => Place.of(axes, cell).first).min()
  if found is some(place) {
    expect passing.has(place.cell) and place == Place.of(axes, place.cell)
  }
}

test "a block's span is its least and its greatest release" (_seed: u32) {
  size = sim.one_of([1, 2, 15, 16, 17, 32, 49])
  count = 1 + Sim.below(4)
  cells = List.filled_by(size * count, _ => u16(Sim.below(65_536)))
  spans = block_spans(cells, count)
  expect spans.earliest == cells.chunks(size).filter_map(block => block.min())
  expect spans.latest == cells.chunks(size).filter_map(block => block.max())
}
