// Reads the cells of a coarse grid as if they were those of a finer one, for the same assumptions.
part proofs/projection

import cpu/simd512
import ./grid { Axis }
import ./rulebook
import ./terms { Count }

// The cells that are read side by side.
const width = 32

// `count` cells of a row, whose coarse cells all lie in one vector's worth. They're at `source`
// plus each of `lanes`, so one shuffle reads them all.
type Piece { count: Size, source: Size, lanes: [u16; width] }

// Adds as many of the columns as will fit to a piece.
fn Piece.new(columns: [i32]) -> Piece {
  claim result.reads(columns, 0)

  var low = columns[0], high = low, count: Size = 0
  for done, column in columns.first_items(width) {
    invariant count == done
      and high - low < width
      and every i in 0..done { low <= columns[i] <= high }

    if max(high, column) - min(low, column) >= width { break }
    (low, high, count) = (min(low, column), max(high, column), count + 1)
  }

  var lanes = [u16(0); width]
  for k in 0..count { lanes[k] = u16(columns[k] - low) }
  Piece { count, source: low, lanes }
}

// The fine grid is cut into rows, which are made of its last axes. `pieces` read the first row, and
// `offsets` has what each choice on the other axes adds to their sources.
pub type Projection {
  offsets: List<List<i32>>,
  pieces: List<Piece>,
  row_size: Size,
  columns: ProofOnly<List<i32>>,
}
  claim read_in_order(@pieces, @columns) and covered(@pieces, @pieces.size) == @row_size
  claim @row_size == @columns.size

// The number of axes that aren't part of a row. A long row is quicker to read, but slower to plan.
fn outer_count(fine: [Axis]) -> Size {
  claim result <= fine.size

  var count = fine.size
  while count > 0
      and (grid.cell_count(fine[count..]) < width or grid.cell_count(fine[count - 1..]) <= 2048) {
    count -= 1
  }

  count
}

pub fn row_size(fine: [Axis]) -> Size { grid.cell_count(fine[outer_count(fine)..]) }

// What each fine choice adds to the number of a coarse cell.
fn offsets_of(fine: Axis, coarse: Axis, run: Size) -> List<i32> {
  proved require grid.are_in_order(fine.choices), grid.are_in_order(coarse.choices)
  claim coarse.is_part_of(fine) and are_offsets(result, fine, coarse, run)

  if not coarse.is_coarser_than(fine) { panic("fewer values have no more checkpoints") }
  fine.choices.map(choice => i32(coarse.position_of(choice) * run))
}

// Each start plus each offset.
fn crossed(starts: [i32], offsets: [i32]) -> List<i32> {
  claim result.size == starts.size * offsets.size
  claim every at, sum in result {
    sum == starts[at / offsets.size] + offsets[at % offsets.size]
  }

  var sums = List<i32>()
  for start in starts { sums.append(offsets.map(offset => start + offset)) }

  sums
}

fn pieces_for(columns: [i32]) -> List<Piece> {
  claim read_in_order(result, columns) and covered(result, result.size) == columns.size

  var pieces = List<Piece>(), done: Size = 0
  while done < columns.size {
    invariant read_in_order(pieces, columns)
      and covered(pieces, pieces.size) == done
      and done <= columns.size

    piece = Piece(columns[done..])
    done += piece.count
    pieces.push(piece)
  }

  pieces
}

pub fn Projection.new(fine: [Axis], coarse: [Axis]) -> Projection {
  require fine.size == coarse.size
  proved require every axis in fine { axis.choices.size > 0 and grid.are_in_order(axis.choices) }
  proved require every axis in coarse { grid.are_in_order(axis.choices) }
  claim every values: List<Count> {
    result.source(grid.cell_for(fine, values)) == grid.cell_for(coarse, values)
  }

  var offsets = List.filled_by(
    fine.size,
    at => offsets_of(fine[at], coarse[at], grid.cell_count(coarse[at + 1..])),
  )
  spec all = offsets
  outer = outer_count(fine)
  var columns: List<i32> = [0]
  for done, inner in offsets.split_off(outer) {
    invariant columns.size == grid.cells_of(fine[outer..outer + done])

    next = crossed(columns, inner)
    columns = next
  }

  offsets.retain(choices => choices.size != 1 or choices[0] != 0)
  prove offsets == all[..outer].filter(one => not is_idle(one))
  prove every values: List<Count> {
    source_in(offsets, columns, grid.cell_for(fine, values)) == grid.cell_for(coarse, values)
  } by {
    source_is_the_coarse_cell(all, columns, fine, coarse, outer, values)
  }

  Projection {
    offsets,
    pieces: pieces_for(columns),
    row_size: columns.size,
    columns: proof_only(columns),
  }
}

// Where there's room, this writes a whole vector, and the next piece writes over what's spare.
inline fn Piece.read<T: Plain>(self, cells: [T], start: Size, edit out: [T], at: Size) {
  proved require @count <= width, every k in 0..@count { @lanes[k] < width }
  claim every i in 0..min(at, out.size) { identical(out[i], (old out)[i]) }
  claim every k in 0..@count {
    at + k < out.size and is_copy(cells, start + @source + @lanes[k], out[at + k])
  }

  source = start + @source
  if source > cells.size - width or at > out.size - width {
    for k in 0..@count { out[at + k] = cells[source + @lanes[k]] }
    return
  }

  var window = [cells[source]; width]
  for k in 0..width { window[k] = cells[source + k] }

  var found = copy window
  for k in 0..width { found[k] = window[Int(@lanes[k] % width)] }
  for k in 0..width { out[at + k] = found[k] }
}

// What a row's choices add to its sources.
inline fn Projection.start(self, row: Size) -> Size {
  claim result == picked(@offsets, row)

  var start: Size = 0, rest = row
  for offsets in reverse @offsets {
    start += offsets[rest % offsets.size]
    rest /= offsets.size
  }

  start
}

// Fills `out` with whole rows of the fine grid, from the one that begins at the cell `first`.
pub simd fn Projection.read<T: Plain>(self, cells: [T], first: Size, edit out: [T]) {
  require first % @row_size == 0
  claim every i in 0..out.size { is_copy(cells, @source(first + i), out[i]) }

  simd512.enable()
  var done: Size = 0, row: Size = first / @row_size
  while done < out.size {
    invariant first + done == row * @row_size and done <= out.size
    invariant every i in 0..done { is_copy(cells, @source(first + i), out[i]) }

    start = @start(row)
    proof row_has_its_sources(@offsets, @columns, row)
    for at, piece in @pieces {
      invariant first + done == row * @row_size + covered(@pieces, at) and done <= out.size

      piece.read(cells, start, edit out, done)
      done += piece.count
    }

    row += 1
  }
}
