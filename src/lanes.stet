// The fast walk: each SIMD lane steps through one cell, from one posting or end of a term to the
// next, by walk.stet's rules. The days in between come from the walk that they share (pace.stet).
//
// In a lane, day 0 is the day of sentencing. `Plan.fits` makes the wrapping arithmetic exact.
import masks
import cpu/simd
import cpu/simd512
import ./credit { GoodTime }
import ./grid { Grid, Place }
import ./offers { Offer }
import ./pace { Pace }
import ./slab { Stored }
import ./terms { Day, max_count }
import ./timeline { Stage, Timeline, Window }
import ./wheels { Row, Setting, Wheel, width }

// The cells that a core takes at a time.
pub const job_size = 8192

// A group of terms. Its minimum and its full length are `minimum` and `length` days, and more by
// the low and high halves of `extra[start - first_start]`, which is empty if they never are.
type Course {
  first_start: i32,
  first_end: i32,
  last_end: i32,
  minimum: i32,
  length: i32,
  extra: List<i32>,
}

fn Course.new(stage: Stage, sentencing: Day) -> Course {
  first = stage.starts.first
  minimums = List.filled_by(stage.bounds.size, at => stage.bounds[at].minimum_end - first - at)
  lengths = List.filled_by(stage.bounds.size, at => stage.bounds[at].full_end - first - at)
  minimum = minimums.min() else panic("a group has a start")
  length = lengths.min() else panic("a group has a start")
  extra = List.filled_by(lengths.size, at => {
    i32(i16(lengths[at] - length)) << 16 | i32(u16(minimums[at] - minimum))
  })

  Course {
    first_start: i32(first - sentencing),
    first_end: i32(stage.ends.first - sentencing),
    last_end: i32(stage.ends.last - sentencing),
    minimum: i32(minimum),
    length: i32(length),
    extra: if extra.all(days => days == 0) { [] } else { extra },
  }
}

// All that's needed to walk an offer's cells. No release is more than `longest_delay` days away,
// and no sequence of terms comes to more than `most_days`. The first two wheels are the time served
// that's shared and the offer's own, and the rest are postings, roughly in order.
pub type Plan {
  pub offer: Offer,
  shared: Size,
  timeline: Timeline,
  pub grid: Grid,
  pub longest_delay: Int,
  most_days: Size,
  sequences: List<List<Course>>,
  wheels: List<Wheel>,
}

// The first `shared` assumptions are merged by the checkpoints of `every_offer`.
pub fn Plan.new(
  take offer: Offer,
  shared: Size,
  take timeline: Timeline,
  every_offer: [Window],
) -> Plan {
  grid = Grid.of(offer, shared, every_offer, timeline.checkpoints(offer))
  var end = offer.sentencing + 1, most_days: Size = 0
  for stages in timeline.sequences {
    for stage in stages { end = max(end, stage.ends.last) }
    most_days = max(most_days, stages.sum(stage => stage.longest()))
  }

  var wheels = List<Wheel>(), postings = List<Wheel>()
  for axis in grid.axes {
    if axis.kind is :program | :loss {
      postings.push(Wheel(axis))
    } else {
      wheels.push(Wheel(axis))
    }
  }

  postings.sort_by(wheel => wheel.least_value())
  wheels.append(postings)
  sentencing = offer.sentencing
  sequences = timeline.sequences.map(stages => stages.map(stage => Course(stage, sentencing)))
  Plan {
    offer,
    shared,
    timeline,
    grid,
    longest_delay: end - 1 - sentencing,
    most_days,
    sequences,
    wheels,
  }
}

// The plan for one footing alone. Its windows are narrower, so more of its combinations merge.
pub fn Plan.narrowed(self, footing: Size) -> Plan {
  settled = @grid.footings.flat_map(axis => axis.sweeps.map(sweep => sweep.id))
  offer = @offer.settled(settled, Place.of(@grid.footings, footing).first)
  timeline = @timeline.narrowed(offer)
  checkpoints = timeline.checkpoints(offer)
  Plan(offer, @shared, timeline, checkpoints)
}

// Credit in the millions of years wouldn't fit in a lane, and losses in the tens of thousands would
// need too large a Pace. No day is further from sentencing than twice the calendar's length.
fn Plan.fits(self, rate: GoodTime) -> Bool {
  rules = @offer.rules
  most_earned = rate.after(@most_days) + rules.programs.sum(program => rules.most(program.credit))
  most_earned <= 1 << 30 and rules.most_lost() <= max_count
}

// `first` is what the footing adds to the number of a combination.
pub type Footing {
  pub readonly first: Size,
  served_time_earns: Bool,
  credit_carries_over: Bool,
  pace: Pace?,
}

pub fn Plan.footing(self, number: Size) -> Footing {
  first = Place.of(@grid.footings, number).first
  values = @offer.rules.values_at(first)
  rate = @offer.rules.rate(id => values[id])
  Footing {
    first,
    served_time_earns: values[offers.served_time_earns] == 1,
    credit_carries_over: values[offers.credit_carries_over] == 1,
    pace: if @fits(rate) {
      Pace(rate, @most_days, @most_days + @offer.rules.most_lost())
    } else {
      none
    },
  }
}

inline fn any_lane(test: fn(Size) -> Bool) -> Bool {
  var found = [i32(0); 16]
  for part in 0..width / 16 {
    for k in 0..16 {
      found[k] = if test(part * 16 + k) { -1 } else { found[k] }
    }
  }

  masks.bitmask_x16(k => found[k] < 0) != 0
}

inline fn look_up(table: [i32], at: Row) -> Row {
  var found: Row = [0; width]
  for k in 0..width { found[k] = table[Int(at[k])] }
  found
}

// Puts each lane's postings in the order of their turns.
inline fn sort_postings(dealt: [Setting], edit sorted: [Setting]) {
  for count, posting in dealt {
    var turn = posting.value, credit = posting.credit, at = count
    while at > 0 {
      before = sorted[at - 1]
      if not any_lane(k => before.value[k] > turn[k]) { break }

      var later = Setting {}
      for k in 0..width {
        swaps = before.value[k] > turn[k]
        later.value[k] = max(before.value[k], turn[k])
        later.credit[k] = if swaps { before.credit[k] } else { credit[k] }
        turn[k] = min(before.value[k], turn[k])
        credit[k] = if swaps { credit[k] } else { before.credit[k] }
      }

      sorted[at] = later
      at -= 1
    }

    sorted[at] = Setting { value: turn, credit }
  }
}

// Each lane's account on the morning of `today`. Good time is counted from `since`, and the terms
// so far are paid for once the days from then, with their good time, come to `owed`. So a program's
// credit is taken off what's owed, and a loss is added to it.
type Ledgers { today: Row, since: Row, owed: Row }

// When each lane would be done, if nothing more were posted, and it had to stay until `earliest`.
inline fn Ledgers.ends(self, pace: Pace, earliest: Row) -> Row {
  var owed: Row = [0; width]
  for k in 0..width { owed[k] = max(@owed[k], 0) }

  var ends = look_up(pace.days_to_pay, owed)
  for k in 0..width {
    ends[k] = max(@since[k] +% ends[k] +% min(@owed[k], 0), earliest[k])
  }

  ends
}

// Walks each lane from its own `today` until its group of terms has ended.
inline fn Ledgers.serve(edit self, course: Course, postings: [Setting], pace: Pace) {
  var extra: Row = [0; width]
  if not course.extra.is_empty() {
    for k in 0..width { extra[k] = @today[k] -% course.first_start }
    extra = look_up(course.extra, extra)
  }

  var earliest: Row = [0; width], full_term: Row = [0; width]
  for k in 0..width {
    length = course.length +% (extra[k] >> 16)
    earliest[k] = max(@today[k] +% course.minimum +% (extra[k] & 0xffff), course.first_end)
    full_term[k] = @today[k] +% length -% @since[k]
    @owed[k] = @owed[k] +% length
  }

  var ends = earliest, knows_ends = false
  for posting in postings {
    // A posting that an earlier group took is given a morning that never comes.
    var morning: Row = [0; width]
    for k in 0..width {
      morning[k] = if posting.value[k] >> 1 > @today[k] {
        posting.value[k] >> 1
      } else {
        wheels.no_turn
      }
    }

    if not any_lane(k => morning[k] <= course.last_end) { continue }
    if not knows_ends
        and any_lane(k => (morning[k] > earliest[k]) & (morning[k] <= course.last_end)) {
      (ends, knows_ends) = (@ends(pace, earliest), true)
    }

    if not any_lane(k => morning[k] <= ends[k]) { continue }
    for k in 0..width {
      @owed[k] = @owed[k] -% if morning[k] <= ends[k] { posting.credit[k] } else { 0 }
    }

    // Only credit in hand can be lost, so the most that can be owed is the full term, and the good
    // time that has been earned so far.
    if any_lane(k => (morning[k] <= ends[k]) & (posting.credit[k] < 0)) {
      var days: Row = [0; width]
      for k in 0..width {
        days[k] = if morning[k] <= ends[k] { morning[k] -% @since[k] } else { 0 }
      }

      earned = look_up(pace.earned, days)
      for k in 0..width {
        @owed[k] = if morning[k] <= ends[k] {
          min(@owed[k], full_term[k] +% earned[k])
        } else {
          @owed[k]
        }
      }
    }

    for k in 0..width {
      earliest[k] = if morning[k] <= ends[k] { max(earliest[k], morning[k]) } else { earliest[k] }
    }

    (ends, knows_ends) = (earliest, false)
  }

  @today = if knows_ends { ends } else { @ends(pace, earliest) }
}

// Returns each lane's last day in custody.
inline fn release_days(
  plan: Plan,
  footing: Footing,
  pace: Pace,
  served: [Setting],
  postings: [Setting],
) -> Row {
  var first_days: Row = [0; width], release: Row = [0; width]
  for k in 0..width {
    first_days[k] = 0 -% served[0].value[k] -% served[1].value[k]
  }

  for courses in plan.sequences {
    var ledgers = if footing.served_time_earns {
      Ledgers { today: first_days, since: first_days, owed: [0; width] }
    } else {
      Ledgers { today: first_days, since: [0; width], owed: first_days }
    }

    for course in courses {
      ledgers.serve(course, postings, pace)
      if footing.credit_carries_over { continue }
      for k in 0..width {
        ledgers.since[k] = max(ledgers.since[k], ledgers.today[k])
        ledgers.owed[k] = ledgers.today[k] -% ledgers.since[k]
      }
    }

    for k in 0..width { release[k] = max(release[k], ledgers.today[k] -% 1) }
  }

  release
}

simd fn walk_lanes<T: Stored + Plain>(
  plan: Plan,
  footing: Footing,
  pace: Pace,
  first: Size,
  edit out: [T],
) {
  simd.enable_gathers()
  simd512.enable()
  var cursors = plan.wheels.map(wheel => wheel.cursor(first))
  var dealt = List.filled(plan.wheels.size, Setting {})
  var postings = List.filled(plan.wheels.size - 2, Setting {})
  for at in 0..out.size by width {
    for number, wheel in plan.wheels { wheel.deal(edit cursors[number], edit dealt[number]) }
    sort_postings(dealt[2..], edit postings)
    days = release_days(plan, footing, pace, dealt[..2], postings)

    var stored = [T.from_delay(0); width]
    for k in 0..width { stored[k] = T.from_delay(days[k]) }
    if at + width <= out.size {
      for k in 0..width { out[at + k] = stored[k] }
    } else {
      for k in 0..out.size - at { out[at + k] = stored[k] }
    }
  }
}

// Fills `out` with the releases of the cells from `first` on. A footing that doesn't fit in lanes
// is walked plainly.
pub fn walk<T: Stored + Plain>(plan: Plan, footing: Footing, first: Size, edit out: [T]) {
  out.parallel_chunks(job_size, (start, edit cells) => {
    if footing.pace is some(pace) {
      return walk_lanes(plan, footing, pace, first + start, edit cells)
    }

    for at, edit cell in cells {
      combination = footing.first + Place.of(plan.grid.axes, first + start + at).first
      cell = T.from_delay(plan.offer.plain_release(combination))
    }
  })
}
