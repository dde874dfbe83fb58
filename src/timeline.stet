// When each of an offer's sentences could begin and end, over all of its combinations.
part proofs/timeline, proofs/checkpoints

import ./offers { LossRule, Offer }
import ./rulebook { Facts, Opening, Posting }
import ./terms { Bounds, Day, Group }
import ./walk { Sequence }

// A run of days that includes both of its ends.
pub data Window { first: Day, last: Day }

pub spec fn Window.holds(self, day: Int) -> Bool { @first <= day <= @last }

// A sentence, with its `bounds` for each day on which it could start. Leap days and month
// lengths are all in there. It never ends outside `ends`, though it may not reach the edges.
// With no credit at all, it and those before it can't end before `owed_until`.
pub data Stage { starts: Window, bounds: List<Bounds>, owed_until: Day, ends: Window }

// The most days that the sentence can run with no credit.
pub fn Stage.longest(self) -> Int {
  var most = 0
  for at, bounds in @bounds { most = max(most, bounds.full_end - (@starts.first + at)) }
  most
}

pub data Timeline { sequences: List<List<Stage>> }

// The first day in the window that passes, or else the last. Once one passes, all later ones must.
fn Window.first_where(self, passes: fn(Day) -> Bool) -> Day {
  claim result >= @first and (result == @first or not passes(result - 1))
  claim result >= @last or passes(result)

  var low = @first, high = @last
  while low < high {
    invariant @first <= low and (low == @first or not passes(low - 1))

    middle = low + (high - low) / 2
    if passes(middle) { high = middle } else { low = middle + 1 }
  }

  low
}

// No combination has earned more than this by the morning of `day`.
fn most_earned(offer: Offer, day: Day) -> Int {
  claim result == earned_at_most(offer, day)

  rules = offer.rules
  head_start = if rules.most(offers.served_time_earns) == 1 { rules.most_days_served() } else { 0 }
  good_time = rules.rate(id => rules.most(id)).after(max(day - offer.sentencing + head_start, 0))
  good_time + rules.programs.sum(program => {
    posted = offer.sentencing + rules.least(program.wait) + rules.least(program.length)
    if posted <= day { rules.most(program.credit) } else { 0 }
  })
}

// On the morning of `day`, any sentence that began by `start` has this much in hand, whatever is
// lost. It's negative if the losses could come to more than has been earned.
fn least_in_hand(offer: Offer, start: Day, day: Day) -> Int {
  claim result == in_hand_at_least(offer, start, day)

  rules = offer.rules
  earning_days = max(day - max(start, offer.sentencing), 0)
  rules.rate(id => rules.least(id)).after(earning_days) - rules.most_lost()
}

fn Stage.new(offer: Offer, starts: Window, take bounds: List<Bounds>, owed_before: Day) -> Stage {
  claim result.starts == starts and result.bounds == bounds
  claim result.has_safe_ends(offer, owed_before)

  var minimum = Window { first: bounds[0].minimum_end, last: bounds[0].minimum_end }
  var full_end = bounds[0].full_end, shortest = full_end - starts.first
  for at, one in bounds {
    invariant every i in 0..at {
      minimum.holds(bounds[i].minimum_end)
        and starts.first + i + shortest <= bounds[i].full_end <= full_end
    }

    minimum.first = min(minimum.first, one.minimum_end)
    minimum.last = max(minimum.last, one.minimum_end)
    full_end = max(full_end, one.full_end)
    shortest = min(shortest, one.full_end - (starts.first + at))
  }

  owed_until = owed_before + shortest
  ends = Window {
    first: Window { first: minimum.first, last: full_end }.first_where(
      day => day + most_earned(offer, day) >= owed_until
    ),
    last: Window { first: minimum.last, last: full_end }.first_where(
      day => day + least_in_hand(offer, starts.last, day) >= full_end
    ),
  }

  prove ends.first == minimum.first
    or ends.first - 1 + earned_at_most(offer, ends.first - 1) < owed_until
  Stage { starts, bounds, owed_until, ends }
}

// A sentence's bounds for each start in a window. They're copied if a `wider` stage has them
// already.
fn bounds_in(starts: Window, sentence: [Group], wider: read Stage?) -> List<Bounds> {
  proved require if wider is some(stage) { are_bounds(stage.bounds, stage.starts, sentence) }
  claim are_bounds(result, starts, sentence)

  if wider is some(stage) {
    first = stage.starts.first
    return copy stage.bounds[starts.first - first..starts.last - first + 1]
  }

  List.filled_by(starts.last - starts.first + 1, at => terms.bounds(sentence, starts.first + at))
}

// `wider` is empty, or has the stages of the same sequence for more values.
fn stages(offer: Offer, sequence: Sequence, wider: [Stage]) -> List<Stage> {
  proved require wider.is_empty() or have_bounds(wider, sequence)
  claim are_stages(result, offer, sequence)

  var starts = Window {
    first: offer.sentencing - offer.rules.most_days_served(),
    last: offer.sentencing - offer.rules.served.sum(id => offer.rules.least(id)),
  }

  var owed_until = starts.first
  var all = List<Stage>()
  for at in 0..sequence.sentence_count() {
    invariant all.size == at and every i in 0..at { is_stage(all, offer, sequence, i) }
    invariant begins_after(all, offer, at, starts, owed_until)

    bounds = bounds_in(starts, sequence.sentence(at), wider.get(at))
    stage = Stage(offer, starts, bounds, owed_until)
    (starts, owed_until) = (stage.ends, stage.owed_until)
    all.push(stage)
  }

  all
}

pub fn Timeline.of(offer: Offer) -> Timeline {
  claim result.is_for(offer)

  Timeline { sequences: offer.sequences.map(sequence => stages(offer, sequence, [])) }
}

// The timeline of the same offer with fewer values to test, whose windows lie inside these.
pub fn Timeline.narrowed(self, offer: Offer) -> Timeline {
  proved require @has_bounds_for(offer.sequences)
  claim result.is_for(offer)

  Timeline {
    sequences: List.filled_by(
      @sequences.size,
      at => stages(offer, offer.sequences[at], @sequences[at]),
    ),
  }
}

// Whether a loss on this day might find less in hand than it would take.
fn Timeline.may_run_short(self, offer: Offer, day: Day) -> Bool {
  claim result == @could_run_short(offer, day)

  @sequences.any(stages => stages.any(stage => {
    stage.starts.first <= day < stage.ends.last
      and least_in_hand(offer, min(stage.starts.last, day), day + 1) < 0
  }))
}

// The mornings on which it can matter whether credit has been posted or lost yet: those on which a
// sentence may end, and those just after a loss that may run short. Moving a program's last day or
// a loss changes no date, unless it's moved past one of these.
pub fn Timeline.checkpoints(self, offer: Offer) -> List<Window> {
  claim @are_checkpoints(offer, result)

  var windows = @sequences.flat_map(stages => stages.map(stage => stage.ends))
  for loss in offer.rules.losses {
    if offer.rules.most(loss.credit) == 0 { continue }
    days = offer.rules.assumptions[loss.day].values
    for at, number in days {
      invariant every i in 0..at { @loss_day_is_in(offer, days[i], windows) }

      day = offer.sentencing + number - 1
      if @may_run_short(offer, day) { windows.push(Window { first: day + 1, last: day + 1 }) }
    }
  }

  windows
}
