// What must hold of terms that are added up, whatever their lengths, dates and credit.
part of rulebook

proof fn months_are_long_enough(first: Int, count: Int, more: Int) {
  require count >= 0, more >= 0
  decreases more
  claim days_in_months(first, count + more) >= days_in_months(first, count) + 28 * more
  claim more == 0
    or days_in_months(first, count + more)
      >= days_in_months(first, count) + days_in_month(first + count) + 28 * (more - 1)

  if more > 0 { months_are_long_enough(first, count, more - 1) }
}

// Wherever it falls in the total, a month has at least 28 days.
proof fn length_adds_enough(before: Total, length: Length) {
  require before.months >= 0
  claim before.days_of(length) >= 28 * length.months + length.days

  date = time.date_of_epoch_day(before.start)
  months_are_long_enough(date.year * 12 + date.month - 1, before.months, length.months)
}

spec fn has_no_minimum(term: Term) -> Bool {
  term.minimum is :share(0) or term.minimum is :fixed(length) and length == Length {}
}

spec fn alone(terms: [Term]) -> List<Group> { terms.map(term => Group { terms: [term] }) }

proof fn lone_terms_add_up(terms: [Term], start: Int) {
  require every term in terms { has_no_minimum(term) }
  decreases terms.size
  claim total(alone(terms), start).months == terms.sum(term => term.length.months)
  claim total(alone(terms), start).days == terms.sum(term => term.length.days)
  claim total_minimum(alone(terms), start) == 0

  if terms.last() is some(last) {
    front = terms[..terms.size - 1]
    lone_terms_add_up(front, start)
    prove alone(terms)[..terms.size - 1] == alone(front)
    before = total(alone(front), start)
    length_adds_enough(before, last.length)
  }
}

// One term has the same bounds whether or not it's added up.
proof fn lone_term_has_its_total(term: Term, start: Int) {
  require has_no_minimum(term)
  claim minimum_end(alone([term]), start) == start
  claim full_end(alone([term]), start) == max(length_end(term.length, start), start)
}

// States a rule: added up, consecutive terms with no minimums end just when one term of their total
// length would.
pub proof fn ends_as_one_term(
  facts: Facts,
  terms: [Term],
  whole: Term,
  added: Sequence,
  single: Sequence,
) {
  require has_no_minimum(whole), every term in terms { has_no_minimum(term) }
  require whole.length.months == terms.sum(term => term.length.months)
  require whole.length.days == terms.sum(term => term.length.days)
  require added.groups == alone(terms), added.is_added_up
  require single.groups == alone([whole]), not single.is_added_up
  claim facts.release([added]) == facts.release([single])
  claim facts.final_release([added], true) == facts.final_release([single], true)

  opening = facts.first_opening()
  lone_terms_add_up(terms, opening.day)
  lone_term_has_its_total(whole, opening.day)
  if terms is [only] { lone_term_has_its_total(only, opening.day) }
}

// From the backdated first day through the day of release.
spec fn Facts.days_in_custody(self, sequences: [Sequence], moves: Bool) -> Int {
  @final_release(sequences, moves) + 1 - @first_opening().day
}

// States a rule: no credit gets anyone out before the added-up minimums are served, not even a
// weekend's.
pub proof fn minimums_are_served(facts: Facts, sequences: [Sequence], moves: Bool, at: Int) {
  require 0 <= at < sequences.size, sequences[at].is_added_up, sequences[at].groups.size > 1
  require not moves or facts.days_served >= 0  // It's a Size in every scenario.
  claim facts.days_in_custody(sequences, moves)
    >= total_minimum(sequences[at].groups, facts.first_opening().day)
}

// The fewest days that anyone could take a minimum to be, with no calendar and no running total.
spec fn least_minimum(term: Term) -> Int {
  match term.minimum {
    :fixed(length) => 28 * length.months + length.days
    :share(percent) => (28 * term.length.months + term.length.days) * percent / 100
  }
}

proof fn longest_minimum_covers(before: Total, terms: [Term], term: Term) {
  require before.months >= 0, terms.has(term)
  decreases terms.size
  claim before.longest_minimum(terms) >= least_minimum(term)

  length_adds_enough(before, term.length)
  if terms[terms.size - 1] != term {
    longest_minimum_covers(before, terms[..terms.size - 1], term)
  }
}

// States a rule: adding up loses no minimum, and lets no day serve two. Whichever term is picked
// from each group, there are days enough for all of their minimums, one after another.
pub proof fn no_minimum_is_lost(groups: [Group], picked: [Term], start: Int) {
  require picked.size == groups.size, every at, group in groups { group.terms.has(picked[at]) }
  decreases groups.size
  claim total_minimum(groups, start) >= picked.sum(term => least_minimum(term))

  if groups.size > 0 {
    last = groups.size - 1
    no_minimum_is_lost(groups[..last], picked[..last], start)
    longest_minimum_covers(total(groups[..last], start), groups[last].terms, picked[last])
  }
}
