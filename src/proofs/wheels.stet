// Proves that each lane is dealt its own cell's choice.
part of wheels

pub spec fn dealt_value(axis: Axis, choice: Choice) -> Int {
  if not axis.is_posting() { return choice.value }
  if choice.credit == 0 { no_turn } else { 2 * choice.value + Int(axis.kind is :loss) }
}

pub spec fn is_dealt(axis: Axis, position: Int, value: Int, credit: Int) -> Bool {
  choice = axis.choice(position)
  value == dealt_value(axis, choice) and credit == axis.posting(choice, 0).credit
}

spec fn are_laid_out(axis: Axis, size: Int, run: Int, values: [i32], credits: [i32]) -> Bool {
  if size != axis.choices.size or size <= 0 or run <= 0 or values.size != credits.size {
    return false
  }

  (count, repeats) = if run < width { (size * run + width, run) } else { (size, 1) }
  (size == 1 or run == axis.run)
    and values.size == count
    and every i in 0..count { is_dealt(axis, i / repeats % size, values[i], credits[i]) }
}

// Whether each lane has the choice of its cell, counting from this one.
pub spec fn Wheel.has_dealt(self, setting: Setting, cell: Int) -> Bool {
  opaque

  every k in 0..width {
    is_dealt(@axis, @axis.position_at(cell + k), setting.value[k], setting.credit[k])
  }
}

pub spec fn Cursor.is_fresh(self) -> Bool { @unchanged == 0 }

pub spec fn Wheel.is_at(self, cursor: Cursor, cell: Int) -> Bool {
  if @run < width {
    return cursor.unchanged == 0 and cursor.into == cell % (@size * @run)
  }

  next = cell + cursor.unchanged * width
  cursor.position == next / @run % @size
    and cursor.into == next % @run
    and cell % @run + cursor.unchanged * width <= @run
}

pub spec fn Wheel.is_ready(self, cursor: Cursor, setting: Setting, cell: Int) -> Bool {
  @is_at(cursor, cell) and (cursor.is_fresh() or @has_dealt(setting, cell))
}

pub spec fn are_at(wheels: [Wheel], cursors: [Cursor], dealt: [Setting], cell: Int) -> Bool {
  cursors.size == wheels.size
    and dealt.size == wheels.size
    and every i in 0..wheels.size { wheels[i].is_ready(cursors[i], dealt[i], cell) }
}

// Going on from a cell, but no further than the end of the next choice.
proof fn further_on(cell: Int, step: Int, run: Int, size: Int) {
  require cell >= 0, step >= 0, run > 0, size > 0, cell % run + step < 2 * run

  spec (position, into) = (cell / run % size, cell % run + step)
  claim (cell + step) % run == if into < run { into } else { into - run }
  claim (cell + step) / run % size
    == if into < run { position } else if position + 1 == size { 0 } else { position + 1 }
}

// Whole laps of an axis make no difference.
pub proof fn laps_are_ignored(cell: Int, laps: Int, run: Int, size: Int) {
  require cell >= 0, laps >= 0, run > 0, size > 0
  claim (cell + laps * (size * run)) / run % size == cell / run % size

  rulebook.divides_into(cell + laps * (size * run), run, cell / run + laps * size, cell % run)
}

proof fn copied_lanes(wheel: Wheel, setting: Setting, cell: Int) {
  spec into = cell % (wheel.size * wheel.run)

  require cell >= 0,
    wheel.run < width,
    every k in 0..width {
      setting.value[k] == wheel.values[into + k] and setting.credit[k] == wheel.credits[into + k]
    }

  claim wheel.has_dealt(setting, cell)

  prove every k in 0..width {
    is_dealt(wheel.axis, wheel.axis.position_at(cell + k), setting.value[k], setting.credit[k])
  } by {
    laps_are_ignored(into + k, cell / (wheel.size * wheel.run), wheel.run, wheel.size)
  }
}

proof fn switched_lanes(wheel: Wheel, setting: Setting, cell: Int) {
  spec position = cell / wheel.run % wheel.size
  spec next = if position + 1 == wheel.size { 0 } else { position + 1 }

  require cell >= 0,
    wheel.run >= width,
    every k in 0..width {
      at = if cell % wheel.run + k < wheel.run { position } else { next }
      setting.value[k] == wheel.values[at] and setting.credit[k] == wheel.credits[at]
    }

  claim wheel.has_dealt(setting, cell)
}

proof fn same_lanes(wheel: Wheel, setting: Setting, cell: Int) {
  require cell >= 0, wheel.has_dealt(setting, cell), cell % wheel.run + 2 * width <= wheel.run
  claim wheel.has_dealt(setting, cell + width)
  claim (cell + width) % wheel.run == cell % wheel.run + width
}
