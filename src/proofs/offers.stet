// The limits that an offer's ranges put on every combination.
part of offers

pub spec fn Rules.highest(self, id: AssumptionId) -> Count {
  opaque

  claim every value: Count {
    if @has_value(id, value) { value <= result }
  }

  claim id >= @assumptions.size or @has_value(id, result)

  if id < @assumptions.size { @assumptions[id].values.max() else 0 } else { 0 }
}

pub spec fn Rules.lowest(self, id: AssumptionId) -> Count {
  opaque

  claim every value: Count {
    if @has_value(id, value) { result <= value }
  }

  claim id >= @assumptions.size or @has_value(id, result)

  if id < @assumptions.size { @assumptions[id].values.min() else 0 } else { 0 }
}

pub spec fn Rules.lowest_total(self, ids: [AssumptionId]) -> Int { ids.sum(id => @lowest(id)) }
pub spec fn Rules.highest_total(self, ids: [AssumptionId]) -> Int { ids.sum(id => @highest(id)) }

pub spec fn Rules.lowest_rate(self) -> GoodTime {
  @rate_of(if @good_time is some(rule) { @lowest(rule.days) } else { 0 })
}

pub spec fn Rules.highest_rate(self) -> GoodTime {
  @rate_of(if @good_time is some(rule) { @highest(rule.days) } else { 0 })
}

pub spec fn Rules.all_program_credit(self) -> Int {
  @programs.sum(program => @highest(program.credit))
}

// The most that programs can have earned, this many days after sentencing.
pub spec fn Rules.highest_gain(self, days: Int) -> Int {
  opaque

  claim result <= @all_program_credit()

  @programs.sum(program => {
    if @lowest(program.wait) + @lowest(program.length) <= days {
      @highest(program.credit)
    } else {
      0
    }
  })
}

pub spec fn Rules.highest_loss(self) -> Int {
  opaque

  @losses.sum(loss => @highest(loss.credit))
}

// Whether credit could be lost on this day of the sentence.
pub spec fn Rules.may_lose_on(self, day: Int) -> Bool {
  opaque

  any loss in @losses { @highest(loss.credit) > 0 and @has_value(loss.day, day) }
}

// Every rule's assumptions are there.
pub spec fn Rules.has_every_id(self) -> Bool {
  count = @assumptions.size
  count >= 2
    and (every id in @served { id < count })
    and (if @good_time is some(rule) { rule.days < count } else { true })
    and (every loss in @losses { max(loss.day, loss.credit) < count })
    and every program in @programs {
      max(program.wait, max(program.length, program.credit)) < count
    }
}

pub spec fn Rules.posts_after_day_1(self) -> Bool {
  (every loss in @losses { @lowest(loss.day) > 0 })
    and every program in @programs { @lowest(program.length) > 0 }
}

// What the proofs need of a case file's rules.
pub spec fn Rules.is_sensible(self) -> Bool {
  opaque

  @has_every_id()
    and @posts_after_day_1()
    and @highest(served_time_earns) <= 1
    and @highest(credit_carries_over) <= 1
}

// Whether a total of these assumptions is in their range, and for just one, was entered.
pub spec fn Rules.may_total(self, ids: [AssumptionId], total: Int) -> Bool {
  @lowest_total(ids) <= total <= @highest_total(ids)
    and (ids.size != 1 or @has_value(ids[0], total))
}

pub spec fn Offer.may_post(self, rule: PostingRule, posting: Posting) -> Bool {
  amount = if rule.is_loss { -posting.credit } else { posting.credit }
  0 <= amount <= @rules.highest(rule.credit)
    and (amount == 0 or @rules.may_total(rule.days, posting.morning - @sentencing))
}

pub spec fn Offer.admits_postings(self, postings: [Posting]) -> Bool {
  opaque

  (every posting in postings {
    (posting.credit == 0 or posting.morning > @sentencing)
      and (posting.credit >= 0 or @rules.may_lose_on(posting.morning - @sentencing))
  })
    and every morning: Int {
      rulebook.gained_by(postings, morning) <= @rules.highest_gain(morning - @sentencing)
        and rulebook.lost_by(postings, morning) <= @rules.highest_loss()
    }
}

// All that a timeline has to know of a combination, or of the cell that stands for it.
pub spec fn Offer.admits(self, facts: Facts) -> Bool {
  facts.sentencing == @sentencing
    and @rules.lowest_total(@rules.served)
      <= facts.days_served
      <= @rules.highest_total(@rules.served)
    and (not facts.served_time_earns or @rules.highest(served_time_earns) == 1)
    and facts.rate == @rules.rate_of(facts.rate.days)
    and @rules.lowest_rate().days <= facts.rate.days <= @rules.highest_rate().days
    and @admits_postings(facts.postings)
}

spec fn PostingRule.highest_gain(self, rules: Rules, days: Int) -> Int {
  if not @is_loss and rules.lowest_total(@days) <= days { rules.highest(@credit) } else { 0 }
}

spec fn PostingRule.highest_loss(self, rules: Rules) -> Int {
  if @is_loss { rules.highest(@credit) } else { 0 }
}

proof fn rules_add_up(rules: Rules, order: [PostingRule], days: Int) {
  require is_permutation(order, rules.postings())
  claim order.sum(rule => rule.highest_gain(rules, days)) == rules.highest_gain(days)
  claim order.sum(rule => rule.highest_loss(rules)) == rules.highest_loss()

  permutation_sum(order, rules.postings(), rule => rule.highest_loss(rules))
  programs = rules.programs.map(program => program.posting_rule())

  prove programs.sum(rule => rule.highest_gain(rules, days)) == rules.highest_gain(days)

  unfold rules.highest_loss()
}

proof fn posting_is_on_a_real_day(offer: Offer, rule: PostingRule, posting: Posting) {
  require offer.rules.is_sensible(), offer.rules.postings().has(rule), offer.may_post(rule, posting)
  claim posting.credit == 0 or posting.morning > offer.sentencing
  claim posting.credit >= 0 or offer.rules.may_lose_on(posting.morning - offer.sentencing)
}

// One posting for each rule is admitted, in any order.
pub proof fn postings_are_admitted(offer: Offer, order: [PostingRule], postings: [Posting]) {
  require offer.rules.is_sensible(), is_permutation(order, offer.rules.postings())
  require order.size == postings.size,
    every at, rule in order { offer.may_post(rule, postings[at]) }
  claim offer.admits_postings(postings)

  prove every at, posting in postings {
    (posting.credit == 0 or posting.morning > offer.sentencing)
      and (posting.credit >= 0 or offer.rules.may_lose_on(posting.morning - offer.sentencing))
  } by {
    posting_is_on_a_real_day(offer, order[at], posting)
  }

  prove every morning: Int {
    rulebook.gained_by(postings, morning) <= offer.rules.highest_gain(morning - offer.sentencing)
      and rulebook.lost_by(postings, morning) <= offer.rules.highest_loss()
  } by {
    rules_add_up(offer.rules, order, morning - offer.sentencing)
  }
}

pub proof fn total_is_in_range(rules: Rules, values: [Count], ids: [AssumptionId]) {
  require rules.allows(values), every id in ids { id < values.size }
  claim rules.may_total(ids, total_of(values, ids))
}

pub proof fn values_are_admitted(offer: Offer, values: [Count]) {
  require offer.rules.is_sensible(), offer.rules.allows(values)
  claim offer.admits(offer.facts(values))

  postings_are_admitted(offer, offer.rules.postings(), offer.facts(values).postings)
  total_is_in_range(offer.rules, values, offer.rules.served)
}

spec fn Rules.has_one_value(self, id: AssumptionId) -> Bool {
  id < @assumptions.size and @assumptions[id].values.size == 1
}

pub spec fn Offer.is_settled(self) -> Bool {
  @rules.has_one_value(served_time_earns)
    and if @rules.good_time is some(rule) { @rules.has_one_value(rule.days) } else { true }
}

pub spec fn Offer.is_settled_from(self, wide: Offer, earns: Count, rate: Count) -> Bool {
  self == Offer { ..wide, rules: Rules { ..wide.rules, assumptions: @rules.assumptions } }
    and @rules.assumptions.size == wide.rules.assumptions.size
    and every id, assumption in @rules.assumptions {
      if wide.rules.good_time is some(rule) and rule.days == id {
        assumption.values == [rate]
      } else if id == served_time_earns {
        assumption.values == [earns]
      } else {
        assumption.values == wide.rules.assumptions[id].values
      }
    }
}

pub proof fn settling_keeps_the_date(
  narrow: Offer,
  wide: Offer,
  earns: Count,
  rate: Count,
  values: [Count],
) {
  require narrow.is_settled_from(wide, earns, rate),
    wide.rules.is_sensible(),
    wide.rules.allows(values)
  require value_of(values, served_time_earns) == earns
  require if wide.rules.good_time is some(rule) { value_of(values, rule.days) == rate }
  claim narrow.rules.is_sensible()
    and narrow.rules.allows(values)
    and narrow.delay(values) == wide.delay(values)
}

pub spec fn Rules.entered_adding_up(self) -> List<Bool> {
  opaque

  claim result.size > 0
  claim every values: List<Count> {
    if @allows(values) { result.has(@adds_up(values)) }
  }

  if @adding_up is some(id) and id < @assumptions.size {
    @assumptions[id].values.map(value => value == 1)
  } else {
    [false]
  }
}

pub spec fn Offer.is_reading_of(self, entered: Offer, adds_up: Bool) -> Bool {
  opaque

  claim if result { @rules.adding_up is none }

  @sentencing == entered.sentencing
    and @moves_to_friday == entered.moves_to_friday
    and @sequences == rulebook.as_served(entered.sequences, adds_up)
    and @rules == Rules { ..entered.rules, adding_up: none }
}

// Any entered values have the same date in the reading for their answer on adding up.
pub proof fn reading_keeps_the_date(reading: Offer, entered: Offer, values: [Count]) {
  require reading.is_reading_of(entered, entered.rules.adds_up(values)),
    entered.rules.allows(values)
  claim reading.rules.allows(values) and reading.delay(values) == entered.delay(values)
}
