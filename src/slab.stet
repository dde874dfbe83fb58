// What can be read from a slab, which has the release for each cell of a grid on one footing.
import parallel
import cpu/simd512
import ./compare { Spans }
import ./grid { Axis, Place, Sweep }
import ./offers { Delay }

// A release as it's kept. Half of a Delay's bytes are enough for up to 179 years.
pub trait Stored {
  from_delay(delay: Delay) -> Self
  delay(self) -> Delay
  distance(self, other: Self) -> Self
}

u16 is Stored {
  fn from_delay(delay: Delay) -> u16 { u16(delay) }
  fn delay(self) -> Delay { self }
  fn distance(self, other: u16) -> u16 { max(self, other) - min(self, other) }
}

i32 is Stored {
  fn from_delay(delay: Delay) -> i32 { delay }
  fn delay(self) -> Delay { self }
  fn distance(self, other: i32) -> i32 { max(self, other) - min(self, other) }
}

pub fn zeros<T: Stored + Plain>(count: Size) -> List<T> { List.filled(count, T.from_delay(0)) }

// The cells that are read side by side.
const width = 64

// About how many cells a core takes at a time.
const job_size = 16_384

// One of `count` nearly equal shares of some work.
type Share { number: Size, count: Size }

fn Share.of(self, total: Size) -> (Size, Size) {
  (total * @number / @count, total * (@number + 1) / @count)
}

// The widest gap along any of a sweep's lines, on an axis of `size` choices that each last for
// `run` cells. It reads `n` cells of a run at once, and the last `n` may overlap those before them.
simd fn widest_gap<T: Stored + Ordered + Plain, n>(
  cells: [T],
  size: Size,
  run: Size,
  sweep: Sweep,
  share: Share,
) -> Delay {
  require run >= n, n > 0, size > 0

  simd512.enable()
  pieces = run.ceil_div(n)
  (first, end) = share.of(cells.size / (size * run) * pieces)
  var widest = [T.from_delay(0); n], cycle = first / pieces, piece = first % pieces
  for _ in first..end {
    for repeat in 0..sweep.repeats {
      origin = (cycle * size + repeat * sweep.step) * run + min(piece * n, run - n)
      for line in sweep.lines {
        start = origin + line[0] * run
        head = cells[start..start + n]
        var low = [T.from_delay(0); n]
        for k in 0..n { low[k] = head[k] }

        var high = copy low
        for position in line[1..] {
          at = origin + position * run
          row = cells[at..at + n]
          for k in 0..n {
            low[k] = min(low[k], row[k])
            high[k] = max(high[k], row[k])
          }
        }

        for k in 0..n { widest[k] = max(widest[k], high[k].distance(low[k])) }
      }
    }

    piece += 1
    if piece == pieces { (cycle, piece) = (cycle + 1, 0) }
  }

  var most: Delay = 0
  for k in 0..n { most = max(most, widest[k].delay()) }
  most
}

// The side of the squares that are transposed in registers.
const side = 16

// Deals the square's two halves together like a deck of cards. Four of these transpose it.
inline fn riffled<T: Plain>(square: [[T; side]; side]) -> [[T; side]; side] {
  var mixed = square
  for row in 0..side / 2 {
    (upper, lower) = (square[row], square[row + side / 2])
    for k in 0..side {
      mixed[2 * row][k] = if k % 2 == 0 { upper[k / 2] } else { lower[k / 2] }
    }

    for k in 0..side {
      mixed[2 * row + 1][k] = if k % 2 == 0 { upper[(side + k) / 2] } else { lower[(side + k) / 2] }
    }
  }

  mixed
}

// Swaps the rows and columns of `width` rows, so that neighbors in a row end up `width` apart.
simd fn transpose<T: Plain>(rows: [T], edit band: [T]) {
  require rows.size == band.size, band.size >= side * width

  columns = band.size / width
  var square = [[rows[0]; side]; side]
  for piece in 0..columns by side {
    left = min(piece, columns - side)
    for top in 0..width by side {
      for row in 0..side {
        at = (top + row) * columns + left
        cells = rows[at..at + side]
        for k in 0..side { square[row][k] = cells[k] }
      }

      square = riffled(riffled(riffled(riffled(square))))
      edit out = band[left * width + top..(left + side - 1) * width + top + side]
      for row in 0..side {
        for k in 0..side { out[row * width + k] = square[row][k] }
      }
    }
  }
}

// Raises each of `widest` to the gap that its sweep finds.
fn widen<T: Stored + Ordered + Plain>(
  edit widest: [Delay],
  cells: [T],
  axes: [Axis],
  stretch: Size,
  share: Share,
) {
  var at: Size = 0
  for axis in axes {
    run = axis.run * stretch
    for sweep in axis.sweeps {
      gap = if run >= width {
        widest_gap<T, width>(cells, axis.size(), run, sweep, share)
      } else {
        widest_gap<T, 1>(cells, axis.size(), run, sweep, share)
      }

      widest[at] = max(widest[at], gap)
      at += 1
    }
  }
}

fn sweep_count(axes: [Axis]) -> Size { axes.sum(axis => axis.sweeps.size) }

// The last axes change too quickly for a vector to read them, so they're swept in transposed bands.
fn gaps_in_share<T: Stored + Ordered + Plain>(
  cells: [T],
  axes: [Axis],
  share: Share,
) -> List<Delay> {
  var widest = List.filled(sweep_count(axes), Delay(0))
  slow = axes.partition_point(axis => axis.run >= width)
  columns = grid.cell_count(axes[slow..])
  rows = cells.size / columns
  if rows < width {
    widen(edit widest, cells, axes, 1, share)
    return widest
  }

  slow_sweeps = sweep_count(axes[..slow])
  widen(edit widest[..slow_sweeps], cells, axes[..slow], 1, share)

  (first, end) = share.of(rows.ceil_div(width))
  var band = zeros<T>(if first < end { columns * width } else { 0 })
  for number in first..end {
    top = min(number * width, rows - width)
    transpose(cells[top * columns..(top + width) * columns], edit band)
    widen(edit widest[slow_sweeps..], band, axes[slow..], width, Share { number: 0, count: 1 })
  }

  widest
}

// For each sweep of each axis, the most that the release moves along any of its lines.
pub fn gaps<T: Stored + Ordered + Plain>(cells: [T], axes: [Axis]) -> List<Delay> {
  count = cells.size.ceil_div(job_size)
  var widest = List.filled(sweep_count(axes), Delay(0))
  for found in parallel.filled_by(count, number => gaps_in_share(cells, axes, Share {
    number,
    count,
  })) {
    for at, gap in found { widest[at] = max(widest[at], gap) }
  }

  widest
}

// Whether none of the `size` cells from `first` on is outside these two.
pub spec fn is_span<T: Stored>(earliest: T, latest: T, cells: [T], first: Int, size: Int) -> Bool {
  0 <= first
    and first + size <= cells.size
    and every i in first..first + size { earliest.delay() <= cells[i].delay() <= latest.delay() }
}

pub spec fn are_spans<T: Stored>(spans: Spans<T>, cells: [T], count: Int) -> Bool {
  spans.earliest.size == count and spans.latest.size == count and every block in 0..count {
    is_span(
      spans.earliest[block],
      spans.latest[block],
      cells,
      block * (cells.size / count),
      cells.size / count,
    )
  }
}

// It reads `n` cells of the block at once, and the last `n` may overlap those before them.
inline fn span<T: Stored + Ordered + Plain, n>(block: [T]) -> (T, T) {
  claim every cell in block { result.0 <= cell <= result.1 }

  tail = block[block.size - n..]
  var low = [block[0]; n]
  for k in 0..n { low[k] = tail[k] }

  var high = copy low
  for at in 0..block.size - n by n {
    invariant every k in 0..n { low[k] <= tail[k] <= high[k] }
    invariant at % n == 0
      and every i in 0..min(at, block.size) { low[i % n] <= block[i] <= high[i % n] }

    for k in 0..n {
      low[k] = min(low[k], block[at + k])
      high[k] = max(high[k], block[at + k])
    }
  }

  var least = low[0], most = high[0]
  for k in 0..n { least = min(least, low[k]) }
  for k in 0..n { most = max(most, high[k]) }
  prove every k in 0..n { least <= low[k] and high[k] <= most }

  (least, most)
}

// Each block has `size` cells.
simd fn span_each_block<T: Stored + Ordered + Plain, n>(
  edit earliest: [T],
  edit latest: [T],
  cells: [T],
  size: Size,
) {
  claim every number in 0..earliest.size {
    number < latest.size and is_span(earliest[number], latest[number], cells, number * size, size)
  }

  for number in 0..earliest.size {
    (earliest[number], latest[number]) = span<T, n>(cells[number * size..(number + 1) * size])
  }
}

// The spans of the cells, when they're cut into `count` equal blocks.
pub fn block_spans<T: Stored + Ordered + Plain>(cells: [T], count: Size) -> Spans<T> {
  claim are_spans(result, cells, count)

  size = cells.size / count
  per_job = job_size.ceil_div(size)
  var earliest = zeros<T>(count), latest = zeros<T>(count)
  parallel.each_index(count.ceil_div(per_job), job => {
    invariant every block in 0..min(job * per_job, count) {
      is_span(earliest[block], latest[block], cells, block * size, size)
    }

    edit low = earliest.chunk_up_to(job, per_job)
    edit high = latest.chunk_up_to(job, per_job)
    blocks = cells[job * per_job * size..]
    if size >= 16 {
      span_each_block<T, 16>(edit low, edit high, blocks, size)
    } else {
      span_each_block<T, 1>(edit low, edit high, blocks, size)
    }
  })

  Spans { earliest, latest }
}

// Only looks at cells that would come before `best`.
fn search(axes: [read Axis], so_far: Place, edit best: Place?, passes: fn(Size) -> Bool) {
  claim if best is some(found) { best == old best or passes(found.cell) }

  [axis, ..] = axes else {
    if passes(so_far.cell) { best = so_far }
    return
  }

  for position, choice in axis.choices {
    place = Place { cell: so_far.cell * axis.size() + position, first: so_far.first + choice.first }
    if best is some(found) and found.first <= place.first { continue }
    if axes.size > 1 {
      search(axes[1..], place, edit best, passes)
    } else if passes(place.cell) {
      best = place
    }
  }
}

// Of the cells of these axes that pass, the one with the first combination.
pub fn first_where(axes: [Axis], passes: fn(Size) -> Bool) -> Place? {
  claim if result is some(found) { passes(found.cell) }

  var varied = List<read Axis>()
  for axis in axes {
    if axis.size() > 1 { varied.push(axis) }
  }

  var best: Place? = none
  search(varied, Place { cell: 0, first: 0 }, edit best, passes)
  best
}
