// Proves that each lane of `Ledgers.serve` takes the steps of its Leg, with no overflow.
part of lanes

spec fn posting_in(setting: Setting, k: Int, sentencing: Int) -> Posting {
  require 0 <= k < width

  Posting { morning: sentencing + (setting.value[k] >> 1), credit: setting.credit[k] }
}

spec fn postings_in(settings: [Setting], k: Int, sentencing: Int) -> List<Posting> {
  require 0 <= k < width

  settings.map(setting => posting_in(setting, k, sentencing))
}

spec fn Ledgers.is_at(self, k: Int, facts: Facts, opening: Opening) -> Bool {
  0 <= k < width
    and @today[k] == opening.day - facts.sentencing
    and @since[k] == opening.since - facts.sentencing
    and @owed[k] == pace.paid_in(facts.rate, opening.day - opening.since) - opening.in_hand
}

// The entry of `extra` for a start, in days after sentencing.
spec fn Course.extra_on(self, start: Int) -> i32 { @extra.get(start - @first_start) else 0 }

spec fn Course.is_for(self, sentence: [Group], sentencing: Int, start: Int) -> Bool {
  extra = @extra_on(start - sentencing)
  sentencing + @first_start <= start
    and rulebook.minimum_end(sentence, start) == start + @minimum + (extra & 0xffff)
    and rulebook.full_end(sentence, start) == start + @length + (extra >> 16)
}

spec fn Leg.fits(self) -> Bool {
  (earned, gained) = (
    rulebook.good_time(@facts.rate, @opening.day - @opening.since),
    rulebook.gained_by(@facts.postings, @opening.day),
  )
  -max_days <= @opening.day - @facts.sentencing
    and -max_days <= @opening.since - @facts.sentencing <= max_days
    and @opening.in_hand <= earned + gained
    and rulebook.good_time(@facts.rate, @end() - @opening.since)
        + rulebook.gained_by(@facts.postings, @end())
      <= max_earned
    and rulebook.lost_by(@facts.postings, @end()) <= max_count
}

// How things stand when the sentence ends, if its credit carries over.
spec fn Leg.closing(self) -> Opening {
  used = rulebook.full_end(@sentence, @opening.day) - @end()
  Opening { day: @end(), since: @opening.since, in_hand: @facts.in_hand(@opening, @end()) - used }
}

// What `Ledgers.serve` is called with.
spec data Batch { opening: Ledgers, course: Course, postings: List<Setting>, pace: Pace }

spec fn Batch.has(self, leg: Leg) -> Bool {
  sentencing = leg.facts.sentencing
  @opening.is_at(leg.k, leg.facts, leg.opening)
    and leg.is_sound()
    and leg.fits()
    and leg.postings == postings_in(@postings, leg.k, sentencing)
    and @pace.is_for(leg.facts.rate)
    and @course.is_for(leg.sentence, sentencing, leg.opening.day)
    and @course.first_end <= leg.end() - sentencing <= @course.last_end
}

spec fn Batch.is_served(self, closing: Ledgers) -> Bool {
  opaque

  every leg: Leg {
    if @has(leg) { closing.is_at(leg.k, leg.facts, leg.closing()) }
  }
}

// The variables of `Ledgers.serve`, between postings.
spec data Progress { ledgers: Ledgers, earliest: Row, full_term: Row }

spec fn Leg.has_reached(self, count: Int, now: Progress) -> Bool {
  0 <= @k < width
    and now.ledgers.today[@k] == @opening.day - @facts.sentencing
    and now.ledgers.since[@k] == @opening.since - @facts.sentencing
    and now.ledgers.owed[@k] == @owed(count)
    and now.full_term[@k] == rulebook.full_end(@sentence, @opening.day) - @opening.since
    and @must_reach(count, @facts.sentencing + now.earliest[@k])
}

spec fn Batch.has_reached(self, count: Int, now: Progress) -> Bool {
  opaque

  every leg: Leg {
    if @has(leg) { leg.has_reached(count, now) }
  }
}

proof fn leg_fits(batch: Batch, leg: Leg, count: Int) {
  require batch.has(leg), 0 <= count <= leg.postings.size

  spec length = rulebook.full_end(leg.sentence, leg.opening.day) - leg.opening.day
  claim 0 <= length <= 2 * max_days
  claim -max_earned - 4 * max_days <= leg.owed(count) <= max_earned + 4 * max_days

  owed_is_between(leg, count)
}

spec fn Batch.has_begun(self, k: Int, now: Progress) -> Bool {
  require 0 <= k < width

  today = @opening.today[k]
  extra = @course.extra_on(today)
  length = @course.length +% (extra >> 16)
  now.ledgers.today[k] == today
    and now.ledgers.since[k] == @opening.since[k]
    and now.ledgers.owed[k] == @opening.owed[k] +% length
    and now.earliest[k] == max(today +% @course.minimum +% (extra & 0xffff), @course.first_end)
    and now.full_term[k] == today +% length -% @opening.since[k]
}

proof fn batch_begins(batch: Batch, now: Progress) {
  require every k in 0..width {
    if -max_days <= batch.opening.today[k] <= max_days { batch.has_begun(k, now) }
  }

  claim batch.has_reached(0, now)

  prove every leg: Leg {
    if batch.has(leg) { leg.has_reached(0, now) }
  } by {
    owed_at_first(leg)
  }
}

spec fn Ledgers.would_end(self, k: Int, pace: Pace, earliest: Row, ends: Row) -> Bool {
  require 0 <= k < width

  pace.days_to_pay.get(max(@owed[k], 0)) is some(days)
    and ends[k] == max(@since[k] +% days +% min(@owed[k], 0), earliest[k])
}

spec fn Ledgers.all_would_end(self, pace: Pace, earliest: Row, ends: Row) -> Bool {
  every k in 0..width { @would_end(k, pace, earliest, ends) }
}

proof fn lane_would_end(batch: Batch, leg: Leg, count: Int, now: Progress, ends: Row) {
  require batch.has(leg), 0 <= count <= leg.postings.size, leg.has_reached(count, now)
  require now.ledgers.would_end(leg.k, batch.pace, now.earliest, ends)

  spec sentencing = leg.facts.sentencing
  claim leg.would_end(count, sentencing + now.earliest[leg.k], sentencing + ends[leg.k])
  claim sentencing + ends[leg.k] <= rulebook.full_end(leg.sentence, leg.opening.day)

  leg_fits(batch, leg, count)
  (rate, owed) = (leg.facts.rate, leg.owed(count))
  days = batch.pace.days_to_pay[max(owed, 0)]
  rulebook.good_time_grows(rate, days + min(owed, 0), ends[leg.k] - now.ledgers.since[leg.k])

  full_term = rulebook.full_end(leg.sentence, leg.opening.day) - leg.opening.since
  rulebook.good_time_grows(rate, leg.end() - leg.opening.since, full_term)
  if days + min(owed, 0) > full_term {
    rulebook.good_time_grows(rate, full_term, days + min(owed, 0) - 1)
  }
}

spec fn are_mornings(morning: Row, posting: Setting, today: Row) -> Bool {
  every k in 0..width {
    morning[k]
      == if posting.value[k] >> 1 > today[k] { posting.value[k] >> 1 } else { wheels.no_turn }
  }
}

// `ends` is the real thing, or else `earliest` does as well for telling who takes this posting.
spec fn Batch.tells_apart(self, k: Int, now: Progress, morning: Row, ends: Row) -> Bool {
  require 0 <= k < width

  now.ledgers.would_end(k, @pace, now.earliest, ends)
    or ends[k] == now.earliest[k] and not now.earliest[k] < morning[k] <= @course.last_end
}

proof fn lane_takes(batch: Batch, leg: Leg, count: Int, now: Progress, morning: Row, ends: Row) {
  require batch.has(leg), 0 <= count < leg.postings.size, leg.has_reached(count, now)
  require are_mornings(morning, batch.postings[count], now.ledgers.today)
  require batch.tells_apart(leg.k, now, morning, ends)

  spec posting = leg.postings[count]
  claim leg.takes(posting) == (morning[leg.k] <= ends[leg.k])

  if now.ledgers.would_end(leg.k, batch.pace, now.earliest, ends) {
    lane_would_end(batch, leg, count, now, ends)
    ends_unless_posted(
      leg,
      count,
      leg.facts.sentencing + now.earliest[leg.k],
      leg.facts.sentencing + ends[leg.k],
    )
  }
}

// What `Ledgers.post` leaves owed in a lane.
spec fn Ledgers.is_posted(
  self,
  k: Int,
  before: Ledgers,
  credit: Row,
  morning: Row,
  ends: Row,
  full_term: Row,
  pace: Pace,
) -> Bool {
  require 0 <= k < width

  if morning[k] > ends[k] { return @owed[k] == before.owed[k] }
  owed = before.owed[k] -% credit[k]
  credit[k] >= 0 and @owed[k] == owed
    or pace.earned.get(morning[k] -% before.since[k]) is some(earned)
      and @owed[k] == min(owed, full_term[k] +% earned)
}

spec fn Batch.has_posted(
  self,
  count: Int,
  before: Progress,
  after: Progress,
  morning: Row,
  ends: Row,
) -> Bool {
  require 0 <= count < @postings.size

  after.ledgers.today == before.ledgers.today
    and after.ledgers.since == before.ledgers.since
    and after.full_term == before.full_term
    and every k in 0..width {
      after.ledgers.is_posted(
        k,
        before.ledgers,
        @postings[count].credit,
        morning,
        ends,
        before.full_term,
        @pace,
      )
        and after.earliest[k]
          == if morning[k] <= ends[k] {
            max(before.earliest[k], morning[k])
          } else {
            before.earliest[k]
          }
    }
}

proof fn lane_posts(
  batch: Batch,
  leg: Leg,
  count: Int,
  before: Progress,
  after: Progress,
  morning: Row,
  ends: Row,
) {
  require batch.has(leg), 0 <= count < leg.postings.size, leg.has_reached(count, before)
  require are_mornings(morning, batch.postings[count], before.ledgers.today)
  require leg.takes(leg.postings[count]) == (morning[leg.k] <= ends[leg.k])
  require batch.has_posted(count, before, after, morning, ends)
  claim leg.has_reached(count + 1, after)

  (k, posting) = (leg.k, leg.postings[count])
  owed_after_posting(leg, count)
  if leg.takes(posting) {
    leg_fits(batch, leg, count + 1)
    loss_is_counted(leg, count)
    days = posting.morning - leg.opening.since
    rulebook.good_time_grows(leg.facts.rate, days, leg.end() - leg.opening.since)
  }
}

proof fn batch_posts(
  batch: Batch,
  count: Int,
  before: Progress,
  after: Progress,
  morning: Row,
  ends: Row,
) {
  require 0 <= count < batch.postings.size, batch.has_reached(count, before)
  require are_mornings(morning, batch.postings[count], before.ledgers.today)
  require every k in 0..width { batch.tells_apart(k, before, morning, ends) }
  require batch.has_posted(count, before, after, morning, ends)
  claim batch.has_reached(count + 1, after)

  prove every leg: Leg {
    if batch.has(leg) { leg.has_reached(count + 1, after) }
  } by {
    lane_takes(batch, leg, count, before, morning, ends)
    lane_posts(batch, leg, count, before, after, morning, ends)
  }
}

proof fn batch_ends(batch: Batch, now: Progress, ends: Row) {
  require batch.has_reached(batch.postings.size, now)
  require now.ledgers.all_would_end(batch.pace, now.earliest, ends)

  spec closing = Ledgers { ..now.ledgers, today: ends }
  claim batch.is_served(closing)

  count = batch.postings.size
  prove every leg: Leg {
    if batch.has(leg) { closing.is_at(leg.k, leg.facts, leg.closing()) }
  } by {
    lane_would_end(batch, leg, count, now, ends)
    ends_unless_posted(
      leg,
      count,
      leg.facts.sentencing + now.earliest[leg.k],
      leg.facts.sentencing + ends[leg.k],
    )
  }
}
