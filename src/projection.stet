// Reads the cells of a coarse grid as if they were those of a finer one, for the same assumptions.
import cpu/simd
import cpu/simd512
import ./grid { Axis }
import ./slab { Stored }

// The cells that are read side by side.
const width = 16

// The fine grid is cut into rows, which are made of its last axes. `columns` has the coarse cell
// for each cell of the first row, and `offsets` has what each choice on the other axes adds to
// that.
pub type Projection { offsets: List<List<i32>>, columns: List<i32> }

// The number of axes that aren't part of a row.
fn outer_count(fine: [Axis]) -> Size {
  var count = fine.size
  while count > 0 and grid.cell_count(fine[count..]) < 2 * width { count -= 1 }
  count
}

pub fn row_size(fine: [Axis]) -> Size { grid.cell_count(fine[outer_count(fine)..]) }

pub fn Projection.new(fine: [Axis], coarse: [Axis]) -> Projection {
  require fine.size == coarse.size

  var offsets = List.filled_by(fine.size, at => {
    run = grid.cell_count(coarse[at + 1..])
    fine[at].choices.map(choice => i32(coarse[at].position_of(choice) * run))
  })

  var columns: List<i32> = [0]
  for inner in offsets.split_off(outer_count(fine)) {
    columns = columns.flat_map(start => inner.map(offset => start + offset))
  }

  offsets.retain(choices => choices.size > 1)
  Projection { offsets, columns }
}

inline fn read_row<T: Stored + Plain>(cells: [T], columns: [i32], edit row: [T]) {
  require row.size == columns.size, row.size > 0

  if row.size < width {
    for at, column in columns { row[at] = cells[column] }
    return
  }

  var found = [i32(0); width]
  for piece in 0..row.size by width {
    at = min(piece, row.size - width)
    for k in 0..width { found[k] = cells[Int(columns[at + k])].delay() }
    for k in 0..width { row[at + k] = T.from_delay(found[k]) }
  }
}

// Fills `out` with whole rows of the fine grid, from `first_row` on.
pub simd fn Projection.read<T: Stored + Plain>(self, cells: [T], first_row: Size, edit out: [T]) {
  simd.enable_gathers()
  simd512.enable()
  var positions = List.filled(@offsets.size, Size(0)), rest = first_row, start = 0
  for at, offsets in reverse @offsets {
    positions[at] = rest % offsets.size
    rest /= offsets.size
    start += offsets[positions[at]]
  }

  size = @columns.size
  for at in 0..out.size by size {
    read_row(cells[start..], @columns, edit out[at..at + size])
    for axis, offsets in reverse @offsets {
      edit position = positions[axis]
      start -= offsets[position]
      position = if position + 1 == offsets.size { 0 } else { position + 1 }
      start += offsets[position]
      if position > 0 { break }
    }
  }
}
