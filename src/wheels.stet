// Deals a grid's cells into lanes, a batch at a time.
part proofs/wheels

import ./grid { Axis, Choice }
import ./rulebook

// A step waits on the one before it, so several vectors are kept in flight to fill that wait.
pub const width = 64

pub type Row = [i32; width]

// What each lane has chosen on one axis. For a program or a loss, `value` is its `turn`, and
// `credit` is negative for a loss.
pub data Setting { value: Row = [0; width], credit: Row = [0; width] }

// Postings are made in the order of their turns. A turn is twice the morning on which the posting
// first shows, and one more for a loss, since that's taken last. No walk gets as far as `no_turn`.
pub const no_turn: i32 = 1 << 30

// An axis as the lanes read it. If it has many choices in a batch, each one is repeated for its
// whole run, and the lists go on for a batch past their end, so that a batch can be copied from
// them.
pub type Wheel {
  size: Size,
  run: Size,
  values: List<i32>,
  credits: List<i32>,
  pub readonly axis: ProofOnly<Axis>,
}
  claim are_laid_out(@axis, @size, @run, @values, @credits)

fn lane_value(axis: Axis, choice: Choice) -> i32 {
  claim result == dealt_value(axis, choice)

  if axis.kind is not :program | :loss { return choice.value }
  if choice.credit == 0 { no_turn } else { 2 * choice.value + i32(Int(axis.kind is :loss)) }
}

pub fn Wheel.new(axis: Axis) -> Wheel {
  require axis.size() > 0, axis.run > 0
  claim result.axis == axis

  run = if axis.size() == 1 { 1 << 40 } else { axis.run }
  (count, repeats) = if run < width { (axis.size() * run + width, run) } else { (axis.size(), 1) }
  var values = List<i32>(), credits = List<i32>()
  for at in 0..count {
    invariant values.size == at and credits.size == at

    choice = axis.choices[at / repeats % axis.size()]
    values.push(lane_value(axis, choice))
    credits.push(if axis.kind is :loss { -choice.credit } else { choice.credit })
  }

  Wheel { size: axis.size(), run, values, credits, axis: proof_only(axis) }
}

pub fn Wheel.least_value(self) -> i32 { @values.min() else panic("an axis has a choice") }

// Where the next batch begins: `into` cells into the choice at `position`, or for a wheel that's
// copied, into its lists. The next `unchanged` batches need nothing dealt.
pub type Cursor { position: Size, into: Size, unchanged: Size = 0 }

pub fn Wheel.cursor(self, cell: Size) -> Cursor {
  claim result.is_fresh() and @is_at(result, cell)

  if @run < width { return Cursor { position: 0, into: cell % (@size * @run) } }
  Cursor { position: cell / @run % @size, into: cell % @run }
}

// Sets the lanes for the next batch. Those past the last cell start over from the first.
pub inline fn Wheel.deal(self, edit cursor: Cursor, edit setting: Setting, cell: ProofOnly<Int>) {
  proved require cell >= 0, @is_ready(cursor, setting, cell)
  claim @has_dealt(setting, cell) and @is_at(cursor, cell + width)
  claim cursor.is_fresh() or @has_dealt(setting, cell + width)

  if cursor.unchanged > 0 {
    cursor.unchanged -= 1
    return
  }

  if @run < width {
    values = @values[cursor.into..cursor.into + width]
    credits = @credits[cursor.into..cursor.into + width]
    for k in 0..width { setting.value[k] = values[k] }
    for k in 0..width { setting.credit[k] = credits[k] }
    proof copied_lanes(self, setting, cell)
    cursor.into += width
    spec var laps = cell / (@size * @run)
    while cursor.into >= @values.size - width {
      invariant laps >= 0
        and cell + width == laps * (@size * @run) + cursor.into
        and cursor.is_fresh()

      cursor.into -= @values.size - width
      spec laps += 1
    }

    return
  }

  next = if cursor.position + 1 == @size { 0 } else { cursor.position + 1 }
  left = @run - cursor.into
  switch = i32(min(left, width))
  (value, credit) = (@values[cursor.position], @credits[cursor.position])
  (next_value, next_credit) = (@values[next], @credits[next])
  for k in 0..width {
    setting.value[k] = if i32(k) < switch { value } else { next_value }
  }

  for k in 0..width {
    setting.credit[k] = if i32(k) < switch { credit } else { next_credit }
  }

  batches = max(left / width, 1)
  proof switched_lanes(self, setting, cell)
  proof further_on(cell, batches * width, @run, @size)
  proof if batches > 1 { same_lanes(self, setting, cell) }
  cursor.unchanged = batches - 1
  cursor.into += batches * width
  if cursor.into >= @run { (cursor.position, cursor.into) = (next, cursor.into - @run) }
}

// Deals the batch that begins at `cell` from every wheel.
pub inline fn deal_all(
  wheels: [Wheel],
  edit cursors: [Cursor],
  edit dealt: [Setting],
  cell: ProofOnly<Int>,
) {
  proved require cell >= 0, are_at(wheels, cursors, dealt, cell)
  claim are_at(wheels, cursors, dealt, cell + width)
  claim every number, wheel in wheels { wheel.has_dealt(dealt[number], cell) }

  for number, wheel in wheels { wheel.deal(edit cursors[number], edit dealt[number], cell) }
}

test "each lane gets its cell's choice" (first: u16) {
  size = each(1, 2, 7)
  run = each(1, 9, 63, 64, 65, 200)
  choices = List.filled_by(size, at => Choice { value: i32(at), credit: i32(at + 9), first: 0 })
  wheel = Wheel(Axis { kind: :served, choices, sweeps: [], run })
  var cursor = wheel.cursor(first), setting = Setting {}
  for batch in 0..8 {
    wheel.deal(edit cursor, edit setting, proof_only(Int(first) + batch * width))
    for k in 0..width {
      position = (Int(first) + batch * width + k) / run % size
      expect setting.value[k] == position and setting.credit[k] == position + 9
    }
  }
}
