// Reads the cells of a coarse grid as if they were those of a finer one, for the same assumptions.
import cpu/simd512
import ./grid { Axis }

// The cells that are read side by side.
const width = 32

// `count` cells of a row, whose coarse cells all lie in one vector's worth. They're at `source`
// plus each of `lanes`, so one shuffle reads them all.
type Piece { count: Size, source: Size, lanes: [u16; width] }

// Adds as many of the columns as will fit to a piece.
fn Piece.new(columns: [i32]) -> Piece {
  var low = columns[0], high = low, count: Size = 0
  for column in columns.first_items(width) {
    if max(high, column) - min(low, column) >= width { break }
    (low, high, count) = (min(low, column), max(high, column), count + 1)
  }

  var lanes = [u16(0); width]
  for k in 0..count { lanes[k] = u16(columns[k] - low) }
  Piece { count, source: low, lanes }
}

// The fine grid is cut into rows, which are made of its last axes. `pieces` read the first row, and
// `offsets` has what each choice on the other axes adds to their sources.
pub type Projection { offsets: List<List<i32>>, pieces: List<Piece> }

// The number of axes that aren't part of a row. A long row is quicker to read, but slower to plan.
fn outer_count(fine: [Axis]) -> Size {
  var count = fine.size
  while count > 0
      and (grid.cell_count(fine[count..]) < width or grid.cell_count(fine[count - 1..]) <= 2048) {
    count -= 1
  }

  count
}

pub fn row_size(fine: [Axis]) -> Size { grid.cell_count(fine[outer_count(fine)..]) }

pub fn Projection.new(fine: [Axis], coarse: [Axis]) -> Projection {
  require fine.size == coarse.size

  var offsets = List.filled_by(fine.size, at => {
    run = grid.cell_count(coarse[at + 1..])
    fine[at].choices.map(choice => i32(coarse[at].position_of(choice) * run))
  })

  var columns: List<i32> = [0]
  for inner in offsets.split_off(outer_count(fine)) {
    columns = columns.flat_map(start => inner.map(offset => start + offset))
  }

  var pieces = List<Piece>(), done: Size = 0
  while done < columns.size {
    piece = Piece(columns[done..])
    done += piece.count
    pieces.push(piece)
  }

  offsets.retain(choices => choices.size > 1)
  Projection { offsets, pieces }
}

// Where there's room, this writes a whole vector, and the next piece writes over what's spare.
inline fn Piece.read<T: Plain>(self, cells: [T], start: Size, edit out: [T], at: Size) {
  source = start + @source
  if source > cells.size - width or at > out.size - width {
    for k in 0..@count { out[at + k] = cells[source + @lanes[k]] }
    return
  }

  var window = [cells[source]; width]
  for k in 0..width { window[k] = cells[source + k] }

  var found = copy window
  for k in 0..width { found[k] = window[Int(@lanes[k] % width)] }
  for k in 0..width { out[at + k] = found[k] }
}

// Fills `out` with whole rows of the fine grid, from `first_row` on.
pub simd fn Projection.read<T: Plain>(self, cells: [T], first_row: Size, edit out: [T]) {
  simd512.enable()
  var done: Size = 0, row = first_row
  while done < out.size {
    var start: Size = 0, rest = row
    for offsets in reverse @offsets {
      start += offsets[rest % offsets.size]
      rest /= offsets.size
    }

    for piece in @pieces {
      piece.read(cells, start, edit out, done)
      done += piece.count
    }

    row += 1
  }
}
