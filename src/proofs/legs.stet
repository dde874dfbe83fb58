// Proves that stepping from posting to posting gives the rulebook's day-by-day count. It's about
// one lane, in exact arithmetic.
part of lanes

// One lane's walk through one sentence. `postings` are those of the facts, in turn.
spec data Leg {
  k: Int,
  facts: Facts,
  postings: List<Posting>,
  sentence: List<Group>,
  opening: Opening,
}

// On one morning, programs come before losses.
spec fn are_in_turn(postings: [Posting]) -> Bool {
  every j in 0..postings.size {
    every i in 0..j {
      postings[i].morning < postings[j].morning
        or postings[i].morning == postings[j].morning
          and (postings[i].credit >= 0 or postings[j].credit <= 0)
    }
  }
}

spec fn always_agree(one: [Posting], other: [Posting]) -> Bool {
  every morning: Morning { timeline.agree_on(one, other, morning.day) }
}

spec data Morning { day: Int }

spec fn Leg.is_sound(self) -> Bool {
  opaque

  @opening.in_hand >= 0 and are_in_turn(@postings) and always_agree(@postings, @facts.postings)
}

spec fn Leg.end(self) -> Int { @facts.end(@sentence, @opening) }

// The facts, with only the first `count` postings.
spec fn Leg.so_far(self, count: Int) -> Facts {
  Facts { ..@facts, postings: @postings[..max(min(count, @postings.size), 0)] }
}

// What's owed if there's nothing in hand on this morning.
spec fn Leg.most_owed(self, morning: Int) -> Int {
  rulebook.full_end(@sentence, @opening.day)
    - @opening.since
    + rulebook.good_time(@facts.rate, morning - @opening.since)
}

// What's owed once the first `count` postings have been made, or passed over.
spec fn Leg.owed(self, count: Int) -> Int {
  opaque

  @most_owed(@end()) - @so_far(count).in_hand(@opening, @end())
}

spec fn is_quiet(postings: [Posting], after: Int, until: Int) -> Bool {
  every posting in postings { posting.morning <= after or posting.morning > until }
}

proof fn quiet_days_only_earn(facts: Facts, opening: Opening, from: Int, until: Int) {
  require opening.in_hand >= 0, opening.day <= from <= until, is_quiet(facts.postings, from, until)
  decreases until - from
  claim facts.in_hand(opening, until) - rulebook.good_time(facts.rate, until - opening.since)
    == facts.in_hand(opening, from) - rulebook.good_time(facts.rate, from - opening.since)

  if until > from {
    quiet_days_only_earn(facts, opening, from, until - 1)
    rulebook.nothing_posted_on(facts.postings, until)
  }
}

// Postings make no difference to a sentence before they're made, or if an earlier sentence took
// them.
proof fn other_postings_are_ignored(facts: Facts, more: [Posting], opening: Opening, until: Int) {
  require is_quiet(more, opening.day, until)
  decreases until - opening.day
  claim Facts { ..facts, postings: facts.postings + more }.in_hand(opening, until)
    == facts.in_hand(opening, until)

  if until > opening.day {
    other_postings_are_ignored(facts, more, opening, until - 1)
    rulebook.nothing_posted_on(more, until)
  }
}

proof fn same_postings_same_credit(
  facts: Facts,
  postings: [Posting],
  opening: Opening,
  until: Int,
) {
  require always_agree(postings, facts.postings)
  decreases until - opening.day
  claim Facts { ..facts, postings }.in_hand(opening, until) == facts.in_hand(opening, until)

  if until > opening.day {
    same_postings_same_credit(facts, postings, opening, until - 1)
  }
}

// A day's postings can be made one at a time, if no program comes after a loss.
proof fn one_more_posting(facts: Facts, posting: Posting, opening: Opening) {
  spec morning = posting.morning

  require opening.in_hand >= 0, morning > opening.day
  require posting.credit <= 0
    or every earlier in facts.postings { earlier.credit >= 0 or earlier.morning != morning }

  claim Facts { ..facts, postings: facts.postings + [posting] }.in_hand(opening, morning)
    == max(facts.in_hand(opening, morning) + posting.credit, 0)

  other_postings_are_ignored(facts, [posting], opening, morning - 1)
  rulebook.postings_join(facts.postings, [posting], morning)
  rulebook.postings_join(facts.postings, [posting], morning - 1)
  prove rulebook.gained_by([posting], morning) - rulebook.lost_by([posting], morning)
    == posting.credit
  if posting.credit > 0 {
    rulebook.postings_grow(facts.postings, morning - 1, morning)
    rulebook.good_time_grows(facts.rate, morning - 1 - opening.since, morning - opening.since)
  }
}

spec fn Leg.takes(self, posting: Posting) -> Bool { @opening.day < posting.morning <= @end() }

proof fn owed_at_first(leg: Leg) {
  require leg.is_sound()
  claim leg.owed(0) == leg.most_owed(leg.opening.day) - leg.opening.in_hand

  quiet_days_only_earn(leg.so_far(0), leg.opening, leg.opening.day, leg.end())
}

proof fn owed_after_posting(leg: Leg, at: Int) {
  require leg.is_sound(), 0 <= at < leg.postings.size

  spec posting = leg.postings[at]
  spec most = leg.most_owed(posting.morning)
  claim if leg.takes(posting) {
    leg.owed(at) <= most and leg.owed(at + 1) == min(leg.owed(at) - posting.credit, most)
  } else {
    leg.owed(at + 1) == leg.owed(at)
  }

  (before, after) = (leg.so_far(at), leg.so_far(at + 1))
  if leg.takes(posting) {
    one_more_posting(before, posting, leg.opening)
    quiet_days_only_earn(before, leg.opening, posting.morning, leg.end())
    quiet_days_only_earn(after, leg.opening, posting.morning, leg.end())
  } else {
    other_postings_are_ignored(before, [posting], leg.opening, leg.end())
  }
}

// The sentence can't end before this morning, and none of the first `count` postings is still to
// come.
spec fn Leg.must_reach(self, count: Int, morning: Int) -> Bool {
  rulebook.minimum_end(@sentence, @opening.day) <= morning <= @end()
    and is_quiet(@so_far(count).postings, morning, @end())
}

// Until the next posting, a sentence is paid for once its days and their good time cover what's
// owed.
proof fn paid_between_postings(leg: Leg, count: Int, morning: Int) {
  require leg.is_sound(), 0 <= count <= leg.postings.size, leg.must_reach(count, morning)
  require count == leg.postings.size or morning < leg.postings[count].morning
  claim (morning == leg.end())
    == (pace.paid_in(leg.facts.rate, morning - leg.opening.since) >= leg.owed(count))

  before = leg.so_far(count)
  quiet_days_only_earn(before, leg.opening, morning, leg.end())
  other_postings_are_ignored(before, leg.postings[count..], leg.opening, morning)
  same_postings_same_credit(leg.facts, leg.postings, leg.opening, morning)
}

// When the sentence would end if nothing more were posted, and it had to reach `earliest`.
spec fn Leg.would_end(self, count: Int, earliest: Int, morning: Int) -> Bool {
  morning >= earliest
    and pace.paid_in(@facts.rate, morning - @opening.since) >= @owed(count)
    and (morning == earliest
      or pace.paid_in(@facts.rate, morning - 1 - @opening.since) < @owed(count))
}

// It really ends then, unless the next posting comes first.
proof fn ends_unless_posted(leg: Leg, count: Int, earliest: Int, morning: Int) {
  require leg.is_sound(), 0 <= count <= leg.postings.size
  require leg.must_reach(count, earliest), leg.would_end(count, earliest, morning)
  claim if count < leg.postings.size and leg.postings[count].morning <= leg.end() {
    leg.postings[count].morning <= morning
  } else {
    morning == leg.end()
  }

  sooner = min(morning, leg.end())
  if count == leg.postings.size or sooner < leg.postings[count].morning {
    paid_between_postings(leg, count, sooner)
    if sooner < morning {
      rulebook.good_time_grows(
        leg.facts.rate,
        sooner - leg.opening.since,
        morning - 1 - leg.opening.since,
      )
    }
  }
}

// Whatever has been posted, what's in hand is no more than has been earned.
proof fn owed_is_between(leg: Leg, count: Int) {
  require leg.is_sound(), 0 <= count <= leg.postings.size

  spec gained = rulebook.gained_by(leg.facts.postings, leg.end())
    - rulebook.gained_by(leg.facts.postings, leg.opening.day)
  claim leg.most_owed(leg.opening.day) - leg.opening.in_hand - gained
    <= leg.owed(count)
    <= leg.most_owed(leg.end())

  unfold leg.is_sound()
  (before, rest) = (leg.so_far(count), leg.postings[count..])
  rulebook.in_hand_is_between(before, leg.opening, leg.end())
  rulebook.postings_join(before.postings, rest, leg.end())
  rulebook.postings_join(before.postings, rest, leg.opening.day)
}

proof fn loss_is_counted(leg: Leg, at: Int) {
  require leg.is_sound(), 0 <= at < leg.postings.size, leg.takes(leg.postings[at])
  claim -leg.postings[at].credit <= rulebook.lost_by(leg.facts.postings, leg.end())
}
