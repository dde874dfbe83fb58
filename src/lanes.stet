// The fast walk: each SIMD lane steps through one cell, from one posting or end of a term to the
// next, by walk.stet's rules. The days in between come from the walk that they share (pace.stet).
//
// In a lane, day 0 is the day of sentencing. `Plan.fits` makes the wrapping arithmetic exact.
part proofs/legs, proofs/serve, proofs/batches, proofs/turns, proofs/plans

import masks
import parallel
import cpu/simd
import cpu/simd512
import ./credit { GoodTime, Loss, Program, Scenario }
import ./grid { Axis, Choice, Grid }
import ./offers { Delay, Offer }
import ./pace { Pace }
import ./rulebook { Facts, Opening, Posting }
import ./slab { Stored }
import ./terms { Count, Day, Group, max_count }
import ./timeline { Stage, Timeline, Window }
import ./walk as plain { Sequence }
import ./wheels { Row, Setting, Wheel, width }

// The cells that a core takes at a time.
pub const job_size = 8192

// No day is further from sentencing than twice the calendar's length, which is well under this.
const max_days = 1 << 24

// The most credit that a lane can earn.
const max_earned = 1 << 30

// The wheels for the time served, shared and own, which come before those for postings.
const served_wheels = 2

type Days = i32 where -max_days <= it <= max_days

// A sentence. Its minimum and its full length are `minimum` and `length` days, and more by
// the low and high halves of `extra[start - first_start]`, which is empty if they never are.
type Course {
  first_start: Days,
  first_end: i32,
  last_end: Days,
  minimum: Days,
  length: Days,
  extra: List<i32>,
}

fn halves(high: i16, low: u16) -> i32 {
  claim result >> 16 == high and result & 0xffff == low

  i32(high) << 16 | i32(low)
}

// Whether the halves of `extra` can hold what the start adds. It's only a few days, unless
// thousands of minimums are added up, and each of them changes with the start.
fn varies_little(stage: Stage) -> Bool {
  first = stage.bounds[0]
  every at, bounds in stage.bounds {
    (bounds.minimum_end - at - first.minimum_end).abs() < 1 << 14
      and (bounds.full_end - at - first.full_end).abs() < 1 << 14
  }
}

fn Course.new(stage: Stage, sentencing: Day) -> Course {
  claim result.follows(stage, sentencing)

  first = stage.starts.first
  minimums = List.filled_by(stage.bounds.size, at => stage.bounds[at].minimum_end - first - at)
  lengths = List.filled_by(stage.bounds.size, at => stage.bounds[at].full_end - first - at)
  minimum = minimums.min() else panic("a sentence has a start")
  length = lengths.min() else panic("a sentence has a start")
  extra = List.filled_by(
    lengths.size,
    at => halves(i16(lengths[at] - length), u16(minimums[at] - minimum)),
  )
  Course {
    first_start: i32(first - sentencing),
    first_end: i32(stage.ends.first - sentencing),
    last_end: i32(stage.ends.last - sentencing),
    minimum: i32(minimum),
    length: i32(length),
    extra: if extra.all(days => days == 0) { [] } else { extra },
  }
}

// All that's needed to walk an offer's cells. No release is more than `longest_delay` days away,
// and no sequence of terms comes to more than `most_days`. The first two wheels are the time served
// that's shared and the offer's own, and the rest are postings, roughly in order. `courses` has a
// list for each sequence. It's none if a stage varies too much for a Course, and then the offer is
// walked plainly.
pub type Plan {
  pub readonly offer: Offer,
  shared: Size,
  timeline: Timeline,
  pub readonly grid: Grid,
  pub readonly longest_delay: Int,
  most_days: Size,
  courses: List<List<Course>>?,
  wheels: List<Wheel>,
  checkpoints: ProofOnly<List<Window>>,
}
  claim @offer.rules.adding_up is none and @timeline.is_for(@offer)
  claim if @courses is some(courses) {
    are_courses(courses, @timeline, @offer.sentencing, @longest_delay + 1)
  }
  claim @timeline.are_checkpoints(@offer, @checkpoints)
  claim @grid.is_for(@offer, @checkpoints) and are_wheels_of(@wheels, @grid)

fn wheels_of(made: Grid) -> List<Wheel> {
  claim are_wheels_of(result, made)

  var postings = made.shared_postings().map(axis => Wheel(axis))
  postings.append(made.own_postings().map(axis => Wheel(axis)))
  spec unsorted = postings
  prove axes_of(unsorted) == made.posting_axes()
  postings.sort_by(wheel => wheel.least_value())
  proof permutation_map(postings, unsorted, wheel => wheel.axis)

  var all: List<Wheel> = [Wheel(made.shared_served()), Wheel(made.own_served())]
  spec sorted = postings
  all.append(postings)
  prove all[served_wheels..] == sorted
  all
}

// The offer is one `reading` of what was entered. The first `shared` assumptions are merged by the
// checkpoints of `every_offer`.
pub fn Plan.new(
  take offer: Offer,
  shared: Size,
  take timeline: Timeline,
  every_offer: [Window],
  stands_alone: Bool = false,
) -> Plan {
  require offer.rules.adding_up is none
  proved require timeline.is_for(offer)
  proved require every window in timeline.checkpoints(offer) { every_offer.has(window) }

  claim result.offer == offer

  checkpoints = timeline.checkpoints(offer)
  grid = Grid.of(offer, shared, every_offer, checkpoints, stands_alone)
  var end = offer.sentencing + 1, most_days: Size = 0
  for done, stages in timeline.sequences {
    invariant every earlier in timeline.sequences[..done] {
      every stage in earlier { stage.ends.last <= end }
    }

    for stage in stages { end = max(end, stage.ends.last) }
    most_days = max(most_days, stages.sum(stage => stage.longest()))
  }

  wheels = wheels_of(grid)
  sentencing = offer.sentencing
  courses: List<List<Course>>? = if timeline.sequences.all(stages => stages.all(varies_little)) {
    timeline.sequences.map(stages => stages.map(stage => Course(stage, sentencing)))
  } else {
    none
  }

  Plan {
    offer,
    shared,
    timeline,
    grid,
    longest_delay: end - 1 - sentencing,
    most_days,
    courses,
    wheels,
    checkpoints: proof_only(checkpoints),
  }
}

// The plan for one footing alone. Its windows are narrower, so more of its combinations merge.
pub fn Plan.narrowed(self, footing: Size) -> Plan {
  claim result.stands_in_for(self, footing)

  (earns, rate) = @grid.choices_on(footing)
  offer = @offer.settled(earns, rate)
  timeline = @timeline.narrowed(offer)
  checkpoints = timeline.checkpoints(offer)
  narrow = Plan(offer, @shared, timeline, checkpoints, stands_alone: true)
  prove every values: List<Count> {
    if @takes(footing, values) {
      narrow.takes(0, values) and narrow.offer.delay(values) == @offer.delay(values)
    }
  } by {
    offers.settling_keeps_the_date(narrow.offer, @offer, earns, rate, values)
    grid.first_footing_is_enough(narrow.grid, narrow.offer, values)
  }

  narrow
}

// Credit in the millions of years wouldn't fit in a lane, and losses in the tens of thousands would
// need too large a Pace.
fn Plan.fits(self, rate: GoodTime) -> Bool {
  claim if result { @has_room_for(rate) }

  if @courses is none { return false }

  rules = @offer.rules
  longest_walk = Size(@longest_delay) + 1 + rules.most_days_served()

  // The Pace walks the full terms, even if credit ends them much sooner.
  days = max(longest_walk, @most_days)
  proof rulebook.good_time_grows(rate, longest_walk, days)
  programs = rules.programs.sum(program => rules.most(program.credit))
  days <= max_days and rate.after(days) + programs <= max_earned and rules.most_lost() <= max_count
}

// There's no `pace` if the footing doesn't fit in lanes.
pub type Footing { served_time_earns: Bool, rate: GoodTime, pace: Pace? }

pub fn Plan.footing(self, number: Size) -> Footing {
  claim @can_walk(result)
  claim every values: List<Count> {
    if @takes(number, values) { result.is_for(@offer, values) }
  }

  (earns, days) = @grid.choices_on(number)
  rate = @offer.rules.rate(_ => days)
  Footing {
    served_time_earns: earns == 1,
    rate,
    pace: if @fits(rate) {
      Pace(rate, @most_days, @most_days + @offer.rules.most_lost())
    } else {
      none
    },
  }
}

inline fn any_lane(test: fn(Size) -> Bool) -> Bool {
  claim result == any k in 0..width { test(k) }

  var found = [i32(0); 16]
  for part in 0..width / 16 {
    invariant every k in 0..16 {
      (found[k] < 0) == any done in 0..part { test(done * 16 + k) }
    }

    for k in 0..16 {
      found[k] = if test(part * 16 + k) { -1 } else { found[k] }
    }
  }

  prove every k in 0..width {
    k == k / 16 * 16 + k % 16 and (found[k % 16] < 0 or not test(k))
  }

  masks.bitmask_x16(k => found[k] < 0) != 0
}

inline fn look_up(table: [i32], at: Row) -> Row {
  claim every k in 0..width { 0 <= at[k] < table.size and result[k] == table[Int(at[k])] }

  var found: Row = [0; width]
  for k in 0..width { found[k] = table[Int(at[k])] }
  found
}

// Puts each lane's postings in the order of their turns.
inline fn sort_postings(dealt: [Setting], edit sorted: [Setting]) {
  proved require sorted.size == dealt.size
  claim are_sorted_from(sorted, dealt)

  for count, posting in dealt {
    var turn = posting.value, credit = posting.credit, at = count
    proof sinking_begins(sorted[..count], dealt[..count], posting)
    spec var so_far = sorted[..count] + [posting]
    while at > 0 {
      invariant so_far[at] == Setting { value: turn, credit }
      invariant every i in 0..count + 1 { i == at or so_far[i] == sorted[i] }

      before = sorted[at - 1]
      if not any_lane(k => before.value[k] > turn[k]) { break }

      var later = Setting {}
      for k in 0..width {
        swaps = before.value[k] > turn[k]
        later.value[k] = max(before.value[k], turn[k])
        later.credit[k] = if swaps { before.credit[k] } else { credit[k] }
        turn[k] = min(before.value[k], turn[k])
        credit[k] = if swaps { credit[k] } else { before.credit[k] }
      }

      spec next =
        so_far.with_item_at(at - 1, Setting { value: turn, credit }).with_item_at(at, later)
      proof all_sink(so_far, next, at, dealt[..count + 1])
      spec so_far = next
      sorted[at] = later
      at -= 1
    }

    proof sinking_ends(so_far, at, dealt[..count + 1])
    sorted[at] = Setting { value: turn, credit }
  }
}

// Each lane's account on the morning of `today`. Good time is counted from `since`, and the terms
// so far are paid for once the days from then, with their good time, come to `owed`. So a program's
// credit is taken off what's owed, and a loss is added to it.
type Ledgers { today: Row, since: Row, owed: Row }

// When each lane would be done, if nothing more were posted, and it had to stay until `earliest`.
inline fn Ledgers.ends(self, pace: Pace, earliest: Row) -> Row {
  claim @all_would_end(pace, earliest, result)

  var owed: Row = [0; width]
  for k in 0..width { owed[k] = max(@owed[k], 0) }

  var ends = look_up(pace.days_to_pay, owed)
  for k in 0..width {
    ends[k] = max(@since[k] +% ends[k] +% min(@owed[k], 0), earliest[k])
  }

  ends
}

// Makes a posting in each lane that's still in custody on its morning.
inline fn Ledgers.post(
  edit self,
  credit: Row,
  morning: Row,
  ends: Row,
  full_term: Row,
  pace: Pace,
) {
  claim @today == old @today and @since == old @since
  claim every k in 0..width {
    @is_posted(k, old self, credit, morning, ends, full_term, pace)
  }

  for k in 0..width {
    @owed[k] = @owed[k] -% if morning[k] <= ends[k] { credit[k] } else { 0 }
  }

  // Only credit in hand can be lost, so the most that can be owed is the full term, and the good
  // time that has been earned so far.
  if any_lane(k => (morning[k] <= ends[k]) & (credit[k] < 0)) {
    var days: Row = [0; width]
    for k in 0..width {
      days[k] = if morning[k] <= ends[k] { morning[k] -% @since[k] } else { 0 }
    }

    earned = look_up(pace.earned, days)
    for k in 0..width {
      @owed[k] = if morning[k] <= ends[k] {
        min(@owed[k], full_term[k] +% earned[k])
      } else {
        @owed[k]
      }
    }
  }
}

// Each lane's entry of `extra`, if it starts `today`.
inline fn Course.extras(self, today: Row) -> Row {
  claim every k in 0..width {
    if -max_days <= today[k] <= max_days { result[k] == @extra_on(today[k]) }
  }

  var extra: Row = [0; width]
  if not @extra.is_empty() {
    for k in 0..width { extra[k] = today[k] -% @first_start }
    extra = look_up(@extra, extra)
  }

  extra
}

// Walks each lane from its own `today` until its sentence has ended.
inline fn Ledgers.serve(edit self, course: Course, postings: [Setting], pace: Pace) {
  spec batch = Batch { opening: old self, course, postings, pace }
  claim batch.is_served(self)

  extra = course.extras(@today)
  var earliest: Row = [0; width], full_term: Row = [0; width]
  for k in 0..width {
    length = course.length +% (extra[k] >> 16)
    earliest[k] = max(@today[k] +% course.minimum +% (extra[k] & 0xffff), course.first_end)
    full_term[k] = @today[k] +% length -% @since[k]
    @owed[k] = @owed[k] +% length
  }

  proof batch_begins(batch, Progress { ledgers: self, earliest, full_term })
  var ends = earliest, knows_ends = false
  for done, posting in postings {
    spec before = Progress { ledgers: self, earliest, full_term }

    invariant batch.has_reached(done, before)
    invariant if knows_ends { @all_would_end(pace, earliest, ends) } else { ends == earliest }

    // A posting that an earlier sentence took is given a morning that never comes.
    var morning: Row = [0; width]
    for k in 0..width {
      morning[k] = if posting.value[k] >> 1 > @today[k] {
        posting.value[k] >> 1
      } else {
        wheels.no_turn
      }
    }

    if not any_lane(k => morning[k] <= course.last_end) { continue }

    if not knows_ends
        and any_lane(k => (morning[k] > earliest[k]) & (morning[k] <= course.last_end)) {
      (ends, knows_ends) = (@ends(pace, earliest), true)
    }

    if not any_lane(k => morning[k] <= ends[k]) {
      proof batch_posts(batch, done, before, before, morning, ends)
      continue
    }

    @post(posting.credit, morning, ends, full_term, pace)
    for k in 0..width {
      earliest[k] = if morning[k] <= ends[k] { max(earliest[k], morning[k]) } else { earliest[k] }
    }

    proof batch_posts(
      batch,
      done,
      before,
      Progress { ledgers: self, earliest, full_term },
      morning,
      ends,
    )
    (ends, knows_ends) = (earliest, false)
  }

  spec last = Progress { ledgers: self, earliest, full_term }
  @today = if knows_ends { ends } else { @ends(pace, earliest) }
  proof batch_ends(batch, last, @today)
}

// Without carry-over the next term starts from nothing, even partway through a block of good time.
inline fn Ledgers.restart(edit self) {
  claim @is_restart_of(old self)

  for k in 0..width {
    @since[k] = max(@since[k], @today[k])
    @owed[k] = @today[k] -% @since[k]
  }
}

// Moves each release to the day before one of these `ends`, if that's later.
inline fn take_later(edit releases: Row, ends: Row) {
  claim every k in 0..width { releases[k] == max((old releases)[k], ends[k] -% 1) }

  for k in 0..width { releases[k] = max(releases[k], ends[k] -% 1) }
}

// Holds each lane through the last day of the sentence's minimum, if it has one and starts `today`.
inline fn Course.hold(self, today: Row, edit held: Row) {
  claim @holds(today, old held, held)

  extra = @extras(today)
  for k in 0..width {
    minimum = @minimum +% (extra[k] & 0xffff)
    held[k] = if minimum > 0 { max(held[k], today[k] +% minimum -% 1) } else { held[k] }
  }
}

// Moves each Saturday or Sunday to the Friday before, unless its lane is `held` past that.
inline fn move_to_friday(edit releases: Row, held: Row, sentencing: Day) {
  claim have_moved(old releases, held, sentencing, releases)

  // Day 1 of the calendar was a Friday.
  offset = u32((sentencing - 1).floor_mod(7))
  for k in 0..width {
    skipped = i32((u32.wrap(releases[k]) +% offset) % 7)
    friday = releases[k] -% skipped
    releases[k] = if (skipped <= 2) & (friday >= held[k]) { friday } else { releases[k] }
  }
}

// Returns each lane's last day in custody, for one or two choices of whether credit carries over.
// That makes no difference to the first sentence of a sequence, which is only walked once.
inline fn release_days(
  plan: Plan,
  pace: Pace,
  opening: Ledgers,
  postings: [Setting],
  carry_overs: [Choice],
) -> [Row; 2] {
  require carry_overs.size <= 2
  proved require plan.courses is not none
  spec deal = Deal { plan, pace, opening, postings }
  claim every at, carry_over in carry_overs { deal.has_finished(carry_over.value != 0, result[at]) }

  sequences = plan.courses else panic("a plan with no courses is walked plainly")
  moves = plan.offer.moves_to_friday
  var releases: [Row; 2] = [[0; width]; 2], held: [Row; 2] = [[0; width]; 2]
  proof plan_has_the_shape(plan)

  for number, courses in sequences {
    var after_first = copy opening
    if courses.first() is some(course) { after_first.serve(course, postings, pace) }

    for at, carry_over in carry_overs {
      invariant every i, one in carry_overs {
        deal.has_released(if i < at { number + 1 } else { number }, one.value != 0, releases[i])
      }

      invariant every i, one in carry_overs {
        deal.has_held(if i < at { number + 1 } else { number }, 0, one.value != 0, held[i])
      }

      spec carries = carry_over.value != 0
      spec earlier = held
      proof if courses.size > 0 {
        sentence_closes(deal, number, 0, carries, opening, after_first)
      }

      if moves and courses.size > 0 { courses[0].hold(opening.today, edit held[at]) }
      proof if courses.size > 0 {
        sentence_is_held(deal, number, 0, carries, opening, earlier[at], held[at])
      }

      var ledgers = copy after_first
      for done, course in courses[min(1, courses.size)..] {
        invariant deal.has_held(number, min(1, courses.size) + done, carries, held[at])
        invariant every i in 0..2 { i == at or held[i] == earlier[i] }

        spec closed = ledgers
        if carry_over.value == 0 { ledgers.restart() }
        proof sentence_opens(deal, number, done + 1, carries, closed, ledgers)
        spec opened = ledgers
        spec so_far = held[at]
        if moves { course.hold(ledgers.today, edit held[at]) }
        proof sentence_is_held(deal, number, done + 1, carries, opened, so_far, held[at])
        ledgers.serve(course, postings, pace)
        proof sentence_closes(deal, number, done + 1, carries, opened, ledgers)
      }

      spec before = releases[at]
      take_later(edit releases[at], ledgers.today)
      proof sequence_ends(deal, number, carries, ledgers, before, releases[at])
      proof sequence_is_held(deal, number, carries, held[at])
    }
  }

  spec unmoved = releases
  for at, carry_over in carry_overs {
    invariant every i in at..2 { releases[i] == unmoved[i] }

    if moves {
      move_to_friday(edit releases[at], held[at], plan.offer.sentencing)
    }

    proof deal_finishes(deal, carry_over.value != 0, unmoved[at], held[at], releases[at])
  }

  releases
}

inline fn Ledgers.opening(served: [Setting], served_time_earns: Bool) -> Ledgers {
  claim result.is_opening(served, served_time_earns)

  var today: Row = [0; width]
  for k in 0..width { today[k] = 0 -% served[0].value[k] -% served[1].value[k] }
  if served_time_earns { return Ledgers { today, since: today, owed: [0; width] } }
  Ledgers { today, since: [0; width], owed: today }
}

inline fn store<T: Stored + Plain>(days: Row, edit out: [T]) {
  claim every i in 0..out.size {
    if i < width { out[i].delay() == days[i] } else { identical(out[i], (old out)[i]) }
  }

  var stored = [T.from_delay(0); width]
  for k in 0..width { stored[k] = T.from_delay(days[k]) }
  if out.size >= width {
    for k in 0..width { out[k] = stored[k] }
  } else {
    for k in 0..out.size { out[k] = stored[k] }
  }
}

simd fn walk_lanes<T: Stored + Plain>(
  plan: Plan,
  footing: Footing,
  pace: Pace,
  first: Size,
  edit out: [T],
  edit twins: [T],
) {
  spec to_twin = plan.grid.cells_per_carry_over()
  proved require plan.can_walk(footing), footing.pace == pace
  proved require plan.is_job(first, out.size, twins.size)
  claim plan.are_releases(footing, first, out)
    and plan.are_releases(footing, first + to_twin, twins)

  simd.enable_gathers()
  simd512.enable()
  carrying = plan.grid.carrying()
  carry_overs =
    carrying.choices[first / carrying.run..].first_items(if twins.is_empty() { 1 } else { 2 })
  var cursors = plan.wheels.map(wheel => wheel.cursor(first))
  var dealt = List.filled(plan.wheels.size, Setting {})
  var postings = List.filled(plan.wheels.size - served_wheels, Setting {})
  for at in 0..out.size by width {
    invariant every i in 0..min(at, twins.size) {
      plan.is_release(footing, first + to_twin + i, twins[i].delay())
    }

    wheels.deal_all(plan.wheels, edit cursors, edit dealt, proof_only(first + at))
    sort_postings(dealt[served_wheels..], edit postings)
    opening = Ledgers.opening(dealt[..served_wheels], footing.served_time_earns)
    days = release_days(plan, pace, opening, postings, carry_overs)
    spec (deal, count) = (Deal { plan, pace, opening, postings }, min(width, out.size - at))
    proof lanes_have_their_cells(deal, footing, dealt, first, at, count, 0, days[0])
    proof if twins.size > 0 {
      lanes_have_their_cells(deal, footing, dealt, first, at, count, 1, days[1])
    }

    store(days[0], edit out[at..])
    if not twins.is_empty() { store(days[1], edit twins[at..]) }
  }
}

// Adds a cell's choice on each of these axes to a scenario.
fn add_postings(edit scenario: Scenario, axes: [Axis], cell: Size) {
  proved require every axis in axes { axis.is_posting() }
  claim scenario
    == Scenario { ..old scenario, programs: scenario.programs, losses: scenario.losses }
  claim is_permutation(
    scenario.facts().postings,
    (old scenario).facts().postings + grid.postings_at(axes, cell, scenario.sentencing),
  )

  for done, axis in axes {
    invariant is_permutation(
      scenario.facts().postings,
      (old scenario).facts().postings + grid.postings_at(axes[..done], cell, scenario.sentencing),
    )

    choice = axis.chosen(cell)
    day = scenario.sentencing + choice.value - 1
    if axis.kind is :loss {
      scenario.losses.push(Loss { name: "", day, credit: Count(choice.credit) })
    } else {
      scenario.programs.push(Program {
        name: "",
        first_day: day,
        last_day: day,
        credit: Count(choice.credit),
      })
    }

    spec added = axis.posting(choice, scenario.sentencing)
    prove grid.postings_at(axes[..done + 1], cell, scenario.sentencing)
      == grid.postings_at(axes[..done], cell, scenario.sentencing) + [added]
  }
}

fn Plan.plain_release(self, footing: Footing, cell: Size) -> Delay {
  claim @is_release(footing, cell, result)

  (common, own) = (@grid.shared_served().chosen(cell), @grid.own_served().chosen(cell))
  var scenario = Scenario {
    sentencing: @offer.sentencing,
    days_served: Size(Int(common.value) + own.value),
    served_time_earns: footing.served_time_earns,
    credit_carries_over: @grid.carrying().chosen(cell).value != 0,
    good_time: footing.rate,
  }

  add_postings(edit scenario, @grid.shared_postings(), cell)
  add_postings(edit scenario, @grid.own_postings(), cell)
  proof scenario_is_the_cell(self, footing, cell, scenario.facts())
  Delay(plain.final_release(@offer.sequences, scenario, @offer.moves_to_friday) - @offer.sentencing)
}

fn walk_plainly<T: Stored>(plan: Plan, footing: Footing, first: Size, edit out: [T]) {
  claim plan.are_releases(footing, first, out)

  for at, edit cell in out { cell = T.from_delay(plan.plain_release(footing, first + at)) }
}

// `twins` is empty, or else it's for the same cells as `out`, but with credit carried over. A
// footing that doesn't fit in lanes is walked plainly.
fn walk_job<T: Stored + Plain>(
  plan: Plan,
  footing: Footing,
  first: Size,
  edit out: [T],
  edit twins: [T],
) {
  proved require plan.can_walk(footing), plan.is_job(first, out.size, twins.size)
  claim plan.are_releases(footing, first, out)
  claim plan.are_releases(footing, first + plan.grid.cells_per_carry_over(), twins)

  if footing.pace is some(pace) {
    walk_lanes(plan, footing, pace, first, edit out, edit twins)
  } else {
    walk_plainly(plan, footing, first, edit out)
    walk_plainly(plan, footing, first + plan.grid.cells_per_carry_over(), edit twins)
  }
}

// Fills `out` with the releases of the cells from `first` on, which agree on carrying credit over.
pub fn walk_part<T: Stored + Plain>(plan: Plan, footing: Footing, first: Size, edit out: [T]) {
  require first % plan.grid.cells_per_carry_over() + out.size <= plan.grid.cells_per_carry_over()
  require first / plan.grid.cells_per_carry_over() < plan.grid.carrying().size()
  proved require plan.can_walk(footing)
  claim plan.are_releases(footing, first, out)

  spec (run, size) = (plan.grid.cells_per_carry_over(), out.size)
  out.parallel_chunks(job_size, (start, edit cells) => {
    invariant every i in 0..min(start, size) { plan.is_release(footing, first + i, out[i].delay()) }

    proof rulebook.divides_into(first + start, run, first / run, first % run + start)
    var no_twins = List<T>()
    walk_job(plan, footing, first + start, edit cells, edit no_twins)
  })
}

fn walk_twins<T: Stored + Plain>(plan: Plan, footing: Footing, edit out: [T], edit twins: [T]) {
  require out.size == plan.grid.cells_per_carry_over(),
    twins.size == out.size,
    plan.grid.carrying().size() == 2
  proved require plan.can_walk(footing)
  claim plan.are_releases(footing, 0, out) and plan.are_releases(footing, out.size, twins)

  spec to_twin = out.size
  parallel.each_index(out.size.ceil_div(job_size), job => {
    invariant every i in 0..min(job * job_size, to_twin) {
      plan.is_release(footing, i, out[i].delay())
        and plan.is_release(footing, to_twin + i, twins[i].delay())
    }

    edit cells = out.chunk_up_to(job, job_size)
    walk_job(plan, footing, job * job_size, edit cells, edit twins.chunk_up_to(job, job_size))
  })
}

// The release of every cell.
pub fn walk<T: Stored + Plain>(plan: Plan, footing: Footing) -> List<T> {
  proved require plan.can_walk(footing)
  claim result.size == grid.cells_of(plan.grid.axes) and plan.are_releases(footing, 0, result)

  var cells = slab.zeros<T>(grid.cell_count(plan.grid.axes))
  if plan.grid.carrying().size() == 1 {
    walk_part(plan, footing, 0, edit cells)
  } else {
    to_twin = plan.grid.cells_per_carry_over()
    walk_twins(plan, footing, edit cells[..to_twin], edit cells[to_twin..])
  }

  cells
}
