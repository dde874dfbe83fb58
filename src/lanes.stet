// The fast version: each SIMD lane walks one combination, and all the lanes cross off the same
// calendar day together. A lane follows walk.stet's rules, in 16 bits and with no branches.
import ./credit { GoodTime }
import ./grid { Grid, Place }
import ./offers { Delay, Offer, Rules }
import ./slab { Stored }
import ./terms { Day }
import ./timeline { Timeline }

// One day's step waits on the day before, so several vectors are kept in flight to fill that wait.
const width = 64

// How many days are walked between looks at whether every lane has finished.
const days_per_look = 8

const max_lane_value = 32_767
const max_horizon = max_lane_value - 2 * days_per_look

type Row = [i16; width]

// In a lane, day 0 is the plan's `origin`, the earliest day on which any combination begins.
type LaneBounds { minimum_end: i16, full_end: i16 }

// A group's bounds for each day on which it could start. Leap days and month lengths are all in
// here.
type GroupTable = List<LaneBounds>

// No term ends after day `horizon`.
type Tables { origin: Day, sentencing: i16, horizon: Size, sequences: List<List<GroupTable>> }

fn credit_fits(rules: Rules, horizon: Size) -> Bool {
  var most_earned = rules.programs.sum(program => rules.most(program.credit))
  if rules.good_time is some(rule) {
    best = GoodTime { days: rules.most(rule.days), per: rule.per }
    if best.days > max_lane_value or 2 * best.per > max_lane_value { return false }
    most_earned += best.after(horizon)
  }

  max(most_earned, rules.losses.sum(loss => rules.most(loss.credit))) <= max_lane_value
}

// Returns none if a day or an amount of credit might not fit in a lane, as with 90 years in
// custody. That check is what makes the wrapping arithmetic below exact.
fn Tables.of(offer: Offer) -> Tables? {
  sentencing = offer.rules.most_days_served()
  if sentencing > max_horizon { return none }

  origin = offer.sentencing - sentencing
  var plan = Tables { origin, sentencing: i16(sentencing), horizon: sentencing, sequences: [] }
  for sequence in offer.sequences {
    var tables = List<GroupTable>(), latest_start = sentencing
    for group in sequence.groups {
      var table = GroupTable(), latest_end = latest_start
      for start in 0..=latest_start {
        bounds = group.bounds(origin + start)
        latest_end = max(latest_end, bounds.full_end - origin)
        if latest_end > max_horizon { return none }
        table.push(LaneBounds {
          minimum_end: i16(bounds.minimum_end - origin),
          full_end: i16(bounds.full_end - origin),
        })
      }

      tables.push(table)
      latest_start = latest_end
    }

    plan.sequences.push(tables)
    plan.horizon = max(plan.horizon, latest_start)
  }

  if credit_fits(offer.rules, plan.horizon) { plan } else { none }
}

// Good time without a division. Each earning day gives `daily` days and adds `tick` to a meter, and
// each time the meter reaches `per`, it gives `award` more.
type Rates { per: i16, earns_from: Row, daily: Row, tick: Row, award: Row }

// Where each lane's meter stands on the morning of `day`.
fn Rates.meters(self, day: i16) -> Row {
  var meters: Row = [0; width]
  for k in 0..width {
    meters[k] = i16(u32(max(day - @earns_from[k], 0)) * u32(@tick[k]) % u32(@per))
  }

  meters
}

type Ledgers { today: Row, in_hand: Row }

// Walks each lane from its own `today` until its group of terms has ended. `postings` has a row for
// each day, with the program credit that each lane gains then, less what it stands to lose.
simd fn serve_group(
  edit ledgers: Ledgers,
  minimum_end: Row,
  full_end: Row,
  rates: Rates,
  postings: [Row],
) {
  var today = ledgers.today, in_hand = ledgers.in_hand
  var day = today[0]
  for k in 0..width { day = min(day, today[k]) }

  var meter = rates.meters(day)
  loop {
    for posted in postings[Int(day)..Int(day) + days_per_look] {
      for k in 0..width {
        // The meter runs even in a lane that isn't serving, so that it never waits on `in_hand`.
        earns = day >= rates.earns_from[k]
        filled = meter[k] +% if earns { rates.tick[k] } else { 0 }
        is_due = filled >= rates.per
        meter[k] = filled -% if is_due { rates.per } else { 0 }
        daily = if earns { rates.daily[k] } else { 0 }
        change = posted[k] +% daily +% if is_due { rates.award[k] } else { 0 }

        // A lane that's ahead of `day` hasn't started yet, and one that's behind it has finished.
        owes = (day < minimum_end[k]) | (in_hand[k] < full_end[k] -% day)
        serves = (today[k] == day) & owes
        in_hand[k] = max(in_hand[k] +% if serves { change } else { 0 }, 0)
        today[k] = today[k] +% if serves { 1 } else { 0 }
      }

      day = day +% 1
    }

    var furthest: i16 = 0
    for k in 0..width { furthest = max(furthest, today[k]) }
    if furthest < day { break }
  }

  ledgers = Ledgers { today, in_hand }
}

// The combinations that are in the lanes now. `values` has a row for each assumption.
type Batch { values: List<[i32; width]>, postings: List<Row> }

// Lanes past the last cell start over from the first, and their results aren't kept.
fn Batch.load(edit self, plan: Plan, pace: Pace, first: Size) {
  for k in 0..width {
    for id, value in plan.offer.rules.values_at(plan.combination(pace, first + k)) {
      @values[id][k] = i32(value)
    }
  }
}

// Writes the batch's programs and losses into `postings`, or with a `sign` of -1, takes them out.
fn Batch.post(edit self, rules: Rules, plan: Tables, sign: i32) {
  for program in rules.programs {
    for k in 0..width {
      day = Int(plan.sentencing) + @values[program.wait][k] + @values[program.length][k] - 1
      if day < plan.horizon { @postings[day][k] += i16(sign * @values[program.credit][k]) }
    }
  }

  for loss in rules.losses {
    for k in 0..width {
      day = Int(plan.sentencing) + @values[loss.day][k] - 1
      if day < plan.horizon { @postings[day][k] -= i16(sign * @values[loss.credit][k]) }
    }
  }
}

fn Batch.first_days(self, rules: Rules, plan: Tables) -> Row {
  var first_days = [plan.sentencing; width]
  for id in rules.served {
    for k in 0..width { first_days[k] -= i16(@values[id][k]) }
  }

  first_days
}

fn Batch.rates(self, rules: Rules, plan: Tables, first_days: Row) -> Rates {
  zeros: Row = [0; width]
  var rates = Rates { per: 1, earns_from: zeros, daily: zeros, tick: zeros, award: zeros }
  rule = rules.good_time else return rates
  rates.per = i16(rule.per)
  for k in 0..width {
    days = i16(@values[rule.days][k])
    rates.earns_from[k] = if @values[offers.served_time_earns][k] == 1 {
      first_days[k]
    } else {
      plan.sentencing
    }

    (rates.daily[k], rates.tick[k], rates.award[k]) = if rule.in_blocks {
      (0, 1, days)
    } else {
      (days / rates.per, days % rates.per, 1)
    }
  }

  rates
}

// Returns each lane's last day in custody.
fn Batch.release_days(self, rules: Rules, plan: Tables) -> Row {
  first_days = @first_days(rules, plan)
  carries_over = @values[offers.credit_carries_over]
  var release = [plan.sentencing; width]
  for tables in plan.sequences {
    var ledgers = Ledgers { today: first_days, in_hand: [0; width] }
    var rates = @rates(rules, plan, first_days)
    for table in tables {
      var minimum_end: Row = [0; width], full_end: Row = [0; width]
      for k in 0..width {
        bounds = table[Int(ledgers.today[k])]
        (minimum_end[k], full_end[k]) = (bounds.minimum_end, bounds.full_end)
      }

      serve_group(edit ledgers, minimum_end, full_end, rates, @postings)
      for k in 0..width {
        credit_left = ledgers.in_hand[k] -% (full_end[k] -% ledgers.today[k])
        ledgers.in_hand[k] = if carries_over[k] == 1 { credit_left } else { 0 }
        if carries_over[k] != 1 {
          rates.earns_from[k] = max(rates.earns_from[k], ledgers.today[k])
        }

        release[k] = max(release[k], ledgers.today[k] -% 1)
      }
    }
  }

  release
}

// All that's needed to walk an offer's cells. No release is more than `longest_delay` days away.
pub type Plan { pub offer: Offer, pub grid: Grid, pub longest_delay: Int, tables: Tables? }

pub fn Plan.new(offer: Offer, timeline: Timeline, take grid: Grid) -> Plan {
  var end = offer.sentencing + 1
  for stage in timeline.sequences.flatten() { end = max(end, stage.ends.last) }
  Plan { offer, grid, longest_delay: end - 1 - offer.sentencing, tables: Tables.of(offer) }
}

// A rate of good time, as what it adds to the number of a combination.
pub type Pace { first: Size }

pub fn Plan.pace(self, rate: Size) -> Pace { Pace { first: @grid.rates.choices[rate].first } }

fn Plan.combination(self, pace: Pace, cell: Size) -> Size {
  pace.first + Place.of(@grid.axes, cell).first
}

// Fills `out` with the releases of the cells from `first` on. An offer that doesn't fit in lanes is
// walked plainly.
pub fn walk<T: Stored>(plan: Plan, pace: Pace, first: Size, edit out: [T]) {
  tables = plan.tables else {
    for at, edit cell in out {
      cell = T.from_delay(plan.offer.plain_release(plan.combination(pace, first + at)))
    }

    return
  }

  rules = plan.offer.rules
  var batch = Batch {
    values: List.filled(rules.assumptions.size, [i32(0); width]),
    postings: List.filled(tables.horizon + days_per_look, [i16(0); width]),
  }

  for at in 0..out.size by width {
    batch.load(plan, pace, first + at)
    batch.post(rules, tables, 1)
    days = batch.release_days(rules, tables)
    batch.post(rules, tables, -1)
    for k in 0..min(width, out.size - at) {
      out[at + k] = T.from_delay(days[k] - tables.sentencing)
    }
  }
}
