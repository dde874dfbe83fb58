// An offer with its credit rules, and the numbered combinations of what's assumed about them.
part proofs/offers

import ./credit { GoodTime, Loss, Positive, Program, Scenario }
import ./rulebook { Facts, Posting }
import ./terms { Count, Day }
import ./walk { Sequence }

// A yes is 1 and a no is 0.
pub type Unit = days | day_of_sentence | yes_or_no
pub type Values = List<Count> where it.size > 0

// One number in the rules, and every value to test for it. A number that's certain has one value.
pub data Assumption { label: Text, unit: Unit, values: Values }

pub fn Assumption.is_certain(self) -> Bool { @values.size == 1 }

// A position in `Rules.assumptions`, and in a combination's list of values.
pub type AssumptionId = Size

pub data GoodTimeRule { days: AssumptionId, per: Positive, in_blocks: Bool }
pub data ProgramRule { name: Text, wait: AssumptionId, length: AssumptionId, credit: AssumptionId }
pub data LossRule { name: Text, day: AssumptionId, credit: AssumptionId }

pub const served_time_earns: AssumptionId = 0
pub const credit_carries_over: AssumptionId = 1

pub data Rules {
  assumptions: List<Assumption> = [
    Assumption { label: "Time served earns good time", unit: :yes_or_no, values: [0, 1] },
    Assumption { label: "Leftover credit carries over", unit: :yes_or_no, values: [0, 1] },
  ],
  served: List<AssumptionId> = [],
  good_time: GoodTimeRule? = none,
  programs: List<ProgramRule> = [],
  losses: List<LossRule> = [],
  adding_up: AssumptionId? = none,  // whether consecutive terms are added up, if a line says
}

pub fn Rules.assume(edit self, take label: Text, unit: Unit, take values: Values) -> AssumptionId {
  @assumptions.push(Assumption { label, unit, values })
  @assumptions.size - 1
}

// Whether this value was entered for an assumption.
pub spec fn Rules.has_value(self, id: AssumptionId, value: Int) -> Bool {
  id < @assumptions.size and any entered in @assumptions[id].values { entered == value }
}

// Whether these are one of the entered values for each assumption.
pub spec fn Rules.allows(self, values: [Count]) -> Bool {
  values.size == @assumptions.size and every id in 0..values.size { @has_value(id, values[id]) }
}

pub fn Rules.most(self, id: AssumptionId) -> Count {
  claim result == @highest(id)

  @assumptions[id].values.max() else panic("an assumption has a value")
}

pub fn Rules.least(self, id: AssumptionId) -> Count {
  claim result == @lowest(id)

  @assumptions[id].values.min() else panic("an assumption has a value")
}

pub fn Rules.most_days_served(self) -> Int { @served.sum(id => @most(id)) }
pub fn Rules.most_lost(self) -> Int { @losses.sum(loss => @most(loss.credit)) }

// The good time, if `choose` gives the value of its assumption.
pub fn Rules.rate(self, choose: fn(AssumptionId) -> Count) -> GoodTime {
  rule = @good_time else return GoodTime {}
  GoodTime { days: choose(rule.days), per: rule.per, in_blocks: rule.in_blocks }
}

fn Rules.has_its_assumptions(self) -> Bool {
  claim if result { @has_every_id() }

  count = @assumptions.size
  count >= 2
    and @served.all(id => id < count)
    and (@good_time?.days else 0) < count
    and @losses.all(loss => loss.day < count and loss.credit < count)
    and @programs.all(one => one.wait < count and one.length < count and one.credit < count)
}

// Whether each assumption is in one rule, with its values in order, and the first `shared` of them
// make up whole rules.
pub fn Rules.is_well_formed(self, shared: Size) -> Bool {
  claim if result {
    @has_every_id() and @highest(served_time_earns) <= 1 and @highest(credit_carries_over) <= 1
  }

  var rules: List<List<AssumptionId>> = [[served_time_earns, credit_carries_over]]
  if @good_time is some(rule) { rules.push([rule.days]) }
  if @adding_up is some(id) { rules.push([id]) }
  for id in @served { rules.push([id]) }
  for rule in @programs { rules.push([rule.wait, rule.length, rule.credit]) }
  for rule in @losses { rules.push([rule.credit, rule.day]) }

  @has_its_assumptions()
    and rules.flatten().sorted() == List.filled_by(@assumptions.size, id => id)
    and 2 <= shared <= @assumptions.size
    and rules.all(ids => ids.all(id => (id < shared) == (ids[0] < shared)))
    and @assumptions.all(
      one => one.values.is_sorted() and Set.of(one.values).size == one.values.size
    )
    and max(@most(served_time_earns), @most(credit_carries_over)) <= 1
}

// The rules that are made of the assumptions before `end`.
pub fn Rules.before(self, end: AssumptionId) -> Rules {
  Rules {
    assumptions: @assumptions.first_items(end),
    served: @served.filter(id => id < end),
    good_time: if @good_time is some(rule) and rule.days < end { rule } else { none },
    programs: @programs.filter(rule => rule.credit < end),
    losses: @losses.filter(rule => rule.credit < end),
    adding_up: if @adding_up is some(id) and id < end { id } else { none },
  }
}

// Combinations are numbered like an odometer, whose fastest wheel is the last assumption. This is
// the number of combinations of the assumptions from `first` on.
pub fn Rules.combinations(self, first: AssumptionId = 0) -> Size {
  var count: Size = 1
  for assumption in @assumptions[first..] { count *= assumption.values.size }
  count
}

// For each assumption, the position of its value in this combination.
pub fn Rules.positions_at(self, combination: Size) -> List<Size> {
  claim result.size == @assumptions.size

  var positions = List.filled(@assumptions.size, Size(0)), rest = combination
  for id, assumption in reverse @assumptions {
    positions[id] = rest % assumption.values.size
    rest /= assumption.values.size
  }

  positions
}

pub fn Rules.values_at(self, combination: Size) -> List<Count> {
  claim @allows(result)

  positions = @positions_at(combination)
  List.filled_by(positions.size, id => @assumptions[id].values[positions[id]])
}

// Whether consecutive terms are added up, for each answer that was entered, in order.
pub fn Rules.adding_up_choices(self) -> List<Bool> {
  claim result == @entered_adding_up()

  id = @adding_up else return [false]
  @assumptions[id].values.map(value => value == 1)
}

// What this position among the `adding_up_choices` adds to the number of a combination.
pub fn Rules.adding_up_offset(self, position: Size) -> Size {
  if @adding_up is some(id) { position * @combinations(id + 1) } else { 0 }
}

// Whether two offers have one line on adding up, so that they always have the same answer.
pub fn Rules.shares_adding_up_with(self, other: Rules, shared: Size) -> Bool {
  @adding_up is some(id) and id < shared and other.adding_up == id
}

// Whether terms are added up in one combination.
pub fn Rules.adds_up_at(self, combination: Size) -> Bool {
  claim result == @adds_up(@values_at(combination))

  @adding_up is some(id) and @values_at(combination)[id] == 1
}

pub data Offer {
  name: Text,
  sentencing: Day,
  sequences: List<Sequence>,
  rules: Rules,
  moves_to_friday: Bool = false,  // whether a weekend release does
}

pub fn Offer.sequences_for(self, adds_up: Bool) -> List<Sequence> {
  claim result == rulebook.as_served(@sequences, adds_up)

  if adds_up { @sequences.map(one => Sequence { ..one, is_added_up: true }) } else { @sequences }
}

// The offer as it's read with one answer on adding up. The answer is built into its sequences, so
// no rule asks for that assumption any more. It stays in the list, so that combinations keep their
// numbers.
pub fn Offer.reading(self, adds_up: Bool) -> Offer {
  claim result.is_reading_of(self, adds_up)

  Offer {
    name: @name,
    sentencing: @sentencing,
    sequences: @sequences_for(adds_up),
    rules: Rules { ..@rules, adding_up: none },
    moves_to_friday: @moves_to_friday,
  }
}

// The same offer, with one value for whether time served earns good time, and one for the rate.
pub fn Offer.settled(self, earns: Count, rate: Count) -> Offer {
  claim result.is_settled_from(self, earns, rate) and result.is_settled()

  var offer = self
  offer.rules.assumptions[served_time_earns].values = [earns]
  if @rules.good_time is some(rule) { offer.rules.assumptions[rule.days].values = [rate] }
  offer
}

pub spec fn Offer.is_concurrent(self) -> Bool {
  every sequence in @sequences { rulebook.sentences(sequence).size <= 1 }
}

pub fn Offer.has_consecutive_terms(self) -> Bool {
  claim result != @is_concurrent()

  @sequences.any(sequence => sequence.sentence_count() > 1)
}

// Whether any answer on adding up leaves a later sentence for credit to be carried over to.
pub fn Offer.may_carry_over(self) -> Bool {
  @has_consecutive_terms() and @rules.adding_up_choices().has(false)
}

pub fn Offer.begins_on_calendar(self) -> Bool {
  @sentencing >= terms.first_calendar_day + @rules.most_days_served()
}

pub fn Offer.ends_on_calendar(self) -> Bool {
  @sequences.all(sequence => {
    @sentencing < terms.last_calendar_day - sequence.groups.sum(group => group.most_days())
  })
}

// A case file that breaks any of these is refused.
pub fn Offer.can_be_walked(self) -> Bool {
  claim if result and @rules.has_every_id() { @rules.posts_after_day_1() }

  from_day_1 = @rules.programs.map(rule => rule.length) + @rules.losses.map(rule => rule.day)
  @begins_on_calendar()
    and @ends_on_calendar()
    and from_day_1.all(id => not @rules.assumptions[id].values.has(0))
}

pub spec fn value_of(values: [Count], id: AssumptionId) -> Count { values.get(id) else 0 }

pub spec fn agree_on_shared(one: [Count], other: [Count], shared: Size) -> Bool {
  every id in 0..shared { value_of(one, id) == value_of(other, id) }
}

pub spec fn total_of(values: [Count], ids: [AssumptionId]) -> Int {
  claim result >= 0

  ids.sum(id => value_of(values, id))
}

// A program or a loss, which is posted once the total of `days` have passed since sentencing.
pub data PostingRule { days: List<AssumptionId>, credit: AssumptionId, is_loss: Bool }

pub spec fn LossRule.posting_rule(self) -> PostingRule {
  PostingRule { days: [@day], credit: @credit, is_loss: true }
}

pub spec fn ProgramRule.posting_rule(self) -> PostingRule {
  PostingRule { days: [@wait, @length], credit: @credit, is_loss: false }
}

pub spec fn Rules.postings(self) -> List<PostingRule> {
  @losses.map(loss => loss.posting_rule()) + @programs.map(program => program.posting_rule())
}

pub fn Rules.posting_rules(self) -> List<PostingRule> {
  claim result == @postings()

  losses = @losses.map(loss => PostingRule { days: [loss.day], credit: loss.credit, is_loss: true })
  losses + @programs.map(one => PostingRule {
    days: [one.wait, one.length],
    credit: one.credit,
    is_loss: false,
  })
}

pub spec fn PostingRule.posting(self, sentencing: Int, values: [Count]) -> Posting {
  credit = value_of(values, @credit)
  Posting {
    morning: sentencing + total_of(values, @days),
    credit: if @is_loss { -credit } else { credit },
  }
}

pub spec fn Rules.rate_of(self, days: Count) -> GoodTime {
  rule = @good_time else return GoodTime {}
  GoodTime { days, per: rule.per, in_blocks: rule.in_blocks }
}

pub spec fn Rules.adds_up(self, values: [Count]) -> Bool {
  @adding_up is some(id) and value_of(values, id) == 1
}

// What the rulebook is told, when each assumption has its value from `values`.
pub spec fn Offer.facts(self, values: [Count]) -> Facts {
  Facts {
    sentencing: @sentencing,
    days_served: total_of(values, @rules.served),
    served_time_earns: value_of(values, served_time_earns) == 1,
    credit_carries_over: value_of(values, credit_carries_over) == 1,
    rate: @rules.rate_of(
      if @rules.good_time is some(rule) { value_of(values, rule.days) } else { 0 }
    ),
    postings: @rules.postings().map(rule => rule.posting(@sentencing, values)),
  }
}

// The rulebook's release for some facts, in days after sentencing, if the offer is a `reading`.
pub spec fn Offer.delay_for(self, facts: Facts) -> Int {
  facts.final_release(@sequences, @moves_to_friday) - @sentencing
}

// The rulebook's release, in days after sentencing.
pub spec fn Offer.delay(self, values: [Count]) -> Int {
  opaque

  sequences = rulebook.as_served(@sequences, @rules.adds_up(values))
  @facts(values).final_release(sequences, @moves_to_friday) - @sentencing
}

// The day of sentencing is day 1 of the sentence, and the first day of a program's wait.
pub fn Offer.scenario(self, combination: Size) -> Scenario {
  claim result.facts() == @facts(@rules.values_at(combination))

  values = @rules.values_at(combination)
  Scenario {
    sentencing: @sentencing,
    days_served: @rules.served.sum(id => values[id]),
    served_time_earns: values[served_time_earns] == 1,
    credit_carries_over: values[credit_carries_over] == 1,
    good_time: match @rules.good_time {
      some(rule) => GoodTime { days: values[rule.days], per: rule.per, in_blocks: rule.in_blocks }
      none => GoodTime {}
    },
    programs: @rules.programs.map(rule => Program {
      name: rule.name,
      first_day: @sentencing + values[rule.wait],
      last_day: @sentencing + values[rule.wait] + values[rule.length] - 1,
      credit: values[rule.credit],
    }),
    losses: @rules.losses.map(rule => Loss {
      name: rule.name,
      day: @sentencing + values[rule.day] - 1,
      credit: values[rule.credit],
    }),
  }
}

// A release date, as the number of days after sentencing. It's narrow because there can be
// millions.
pub type Delay = i32

pub fn Offer.plain_release(self, combination: Size) -> Delay {
  claim result == @delay(@rules.values_at(combination))

  sequences = @sequences_for(@rules.adds_up_at(combination))
  Delay(walk.final_release(sequences, @scenario(combination), @moves_to_friday) - @sentencing)
}

// The release under each combination, in order.
pub fn plain_releases(offer: Offer) -> List<Delay> {
  require offer.can_be_walked()

  List.filled_by(offer.rules.combinations(), combination => offer.plain_release(combination))
}
