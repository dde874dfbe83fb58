// Proves that a projection reads the coarse cell for the same values as the fine one.
part of projection

// The sum of one offset from each list, as the digits of `number` pick them.
spec fn picked(offsets: [List<i32>], number: Int) -> Int {
  last = offsets.last() else return 0
  if last.size == 0 or number < 0 { return 0 }
  picked(offsets[..offsets.size - 1], number / last.size) + last[number % last.size]
}

spec fn Piece.reads(self, columns: [i32], at: Int) -> Bool {
  at >= 0
    and @count <= width
    and at + @count <= columns.size
    and every k in 0..@count { @lanes[k] < width and @source + @lanes[k] == columns[at + k] }
}

spec fn covered(pieces: [Piece], count: Int) -> Int {
  require 0 <= count <= pieces.size
  claim result >= 0

  pieces[..count].sum(piece => piece.count)
}

spec fn read_in_order(pieces: [Piece], columns: [i32]) -> Bool {
  every at, piece in pieces { piece.reads(columns, covered(pieces, at)) }
}

spec fn source_in(offsets: [List<i32>], columns: [i32], cell: Int) -> Int {
  opaque

  if columns.size == 0 or cell < 0 { return -1 }
  picked(offsets, cell / columns.size) + columns[cell % columns.size]
}

// The coarse cell that's read for a fine one.
pub spec fn Projection.source(self, cell: Int) -> Int { source_in(@offsets, @columns, cell) }

pub spec fn is_copy<T>(cells: [T], source: Int, value: T) -> Bool {
  0 <= source < cells.size and identical(cells[source], value)
}

proof fn row_has_its_sources(offsets: [List<i32>], columns: [i32], row: Int) {
  require row >= 0
  claim every at, column in columns {
    source_in(offsets, columns, row * columns.size + at) == picked(offsets, row) + column
  }
}

spec fn are_offsets(offsets: [i32], fine: Axis, coarse: Axis, run: Int) -> Bool {
  offsets.size == fine.choices.size and every at, choice in fine.choices {
    offsets[at] == grid.last_at_most(coarse.choices, choice.credit, choice.value) * run
  }
}

spec fn are_all_offsets(offsets: [List<i32>], fine: [Axis], coarse: [Axis]) -> Bool {
  offsets.size == fine.size and coarse.size == fine.size and every at, axis in fine {
    axis.choices.size > 0
      and coarse[at].is_part_of(axis)
      and are_offsets(offsets[at], axis, coarse[at], grid.cells_of(coarse[at + 1..]))
  }
}

proof fn picks_the_coarse_cell(
  offsets: [List<i32>],
  fine: [Axis],
  coarse: [Axis],
  first: Int,
  end: Int,
  values: [Count],
) {
  require are_all_offsets(offsets, fine, coarse), 0 <= first <= end <= fine.size
  decreases end
  claim picked(offsets[first..end], grid.cell_for(fine[first..end], values))
    == grid.cell_for(coarse[first..end], values) * grid.cells_of(coarse[end..])

  if end > first {
    at = end - 1
    picks_the_coarse_cell(offsets, fine, coarse, first, at, values)
    (high, low) = (grid.cell_for(fine[first..at], values), fine[at].position_for(values))
    grid.digits_fit(high, high + 1, low, fine[at].choices.size)
    grid.part_has_the_same_position(coarse[at], fine[at], values)
    grid.cells_split(coarse[at..], 1, values)
  }
}

spec fn are_picked(columns: [i32], offsets: [List<i32>]) -> Bool {
  every at, column in columns { column == picked(offsets, at) }
}

spec fn is_idle(offsets: [i32]) -> Bool { offsets.size == 1 and offsets[0] == 0 }

proof fn idle_axes_are_ignored(offsets: [List<i32>], number: Int) {
  require number >= 0
  decreases offsets.size
  claim picked(offsets.filter(one => not is_idle(one)), number) == picked(offsets, number)

  if offsets.last() is some(last) {
    front = offsets[..offsets.size - 1]
    if last.size > 0 { idle_axes_are_ignored(front, number / last.size) }
  }
}

proof fn source_is_the_coarse_cell(
  offsets: [List<i32>],
  columns: [i32],
  fine: [Axis],
  coarse: [Axis],
  outer: Int,
  values: [Count],
) {
  require are_all_offsets(offsets, fine, coarse), 0 <= outer <= fine.size
  require are_picked(columns, offsets[outer..]), columns.size == grid.cells_of(fine[outer..])

  spec busy = offsets[..outer].filter(one => not is_idle(one))
  claim source_in(busy, columns, grid.cell_for(fine, values)) == grid.cell_for(coarse, values)

  (row, column) = (grid.cell_for(fine[..outer], values), grid.cell_for(fine[outer..], values))
  grid.cells_split(fine, outer, values)
  grid.cells_split(coarse, outer, values)
  grid.cell_is_there(fine[outer..], values)
  idle_axes_are_ignored(offsets[..outer], row)
  picks_the_coarse_cell(offsets, fine, coarse, 0, outer, values)
  picks_the_coarse_cell(offsets, fine, coarse, outer, fine.size, values)
}
