// Builds an offer from the lines that apply to it, and refuses any that don't fit with the rest.
import ./credit { Positive }
import ./lines { Entry, Question }
import ./offers { GoodTimeRule, LossRule, Offer, ProgramRule, Rules, Values }
import ./phrases { Period, expected, mistake }
import ./terms { Day, Group, Term }
import ./walk { Sequence }

type FirstUse { line_number: Int, gives_dates: Bool }

// A sequence is a `term` line and those that join it, and each `then` gives it another group.
pub spec fn has_thens_first(sequences: [Sequence]) -> Bool {
  every at, later in sequences {
    later.groups.size <= 1 or every earlier in sequences[..at] { earlier.groups.size > 1 }
  }
}

// An offer as far as it's been read. The lines above the first offer go in a draft with no name,
// and each offer starts as a copy of that. A heading is a line's keyword and name, in lower case.
pub type Draft {
  pub readonly offer: Offer,
  periods: List<Period> = [],
  headings: Map<Text, FirstUse> = Map(),
  answered: List<Question> = [],
}
  claim has_thens_first(@offer.sequences)

pub fn Draft.new(sentencing: Day) -> Draft {
  Draft { offer: Offer { name: "", sentencing, sequences: [], rules: Rules {} } }
}

pub fn Draft.named(self, name: Str) -> Draft { Draft { ..self, offer: Offer { ..@offer, name } } }

fn Draft.is_above_offers(self) -> Bool { @offer.name.is_empty() }

// A hyphen is enough to tell. Every date has one, and nothing else that follows a line's colon may,
// since no number takes a sign. A body that has one but isn't dates is refused as it's read.
fn gives_dates(body: Str) -> Bool { body.has('-') }

// A heading may only be used again if both lines give dates, which `add_period` keeps apart.
fn Draft.use_heading(edit self, head: Str, body: Str, line_number: Int) {
  heading = head.lower_ascii()
  first = @headings.get(heading) else {
    @headings[heading] = FirstUse { line_number, gives_dates: gives_dates(body) }
    return
  }

  if not (first.gives_dates and gives_dates(body)) {
    fail mistake(
      "\"{head}\" is already on line {first.line_number}: use different names if both should count"
    )
  }
}

// Returns the number of days between dates, which mustn't have been entered before.
fn Draft.add_period(edit self, text: Str) -> Int {
  period = phrases.period(text)
  if period.last >= @offer.sentencing {
    fail mistake("time served has to end before sentencing, which is day 1 of the sentence")
  }

  for other in @periods {
    day = max(period.first, other.first)
    if day <= min(period.last, other.last) {
      fail mistake("{terms.date_of(day)} is in an earlier line too, and can only count once")
    }
  }

  @periods.push(period)
  period.last - period.first + 1
}

fn Draft.add_served(edit self, name: Str, body: Str, is_disputed: Bool) {
  if ["good time", "good-time"].any(words => name.lower_ascii().contains(words)) {
    fail mistake(
      "\"served\" and \"disputed\" lines are days in custody, which count toward a minimum: "
        + "enter good time as credit instead, as in "
        + "\"program Disputed good time: wait 0 days, takes 1 day, earns 0 or 60 days\""
    )
  }

  var values: Values = if gives_dates(body) { [@add_period(body)] } else { phrases.days(body) }
  if is_disputed and values.size == 1 and values[0] > 0 { values = [0, values[0]] }

  kind = if is_disputed { "Disputed days" } else { "Days served" }
  label = if name.is_empty() { "{kind}" } else { "{kind}, {name}" }
  id = @offer.rules.assume(label, :days, values)
  @offer.rules.served.push(id)
  if not @offer.begins_on_calendar() {
    fail mistake("the time served would begin before the year 0")
  }
}

fn clauses(body: Str) -> List<Str> { body.split(',').map(clause => clause.trim()) }

fn after(word: Str, clause: Str) -> Str {
  (clause.strip_prefix("{word} ") else fail expected("\"{word} ...\"", clause)).trim()
}

pub fn Draft.add_good_time(edit self, body: Str) {
  if @offer.rules.good_time is not none {
    fail mistake("good time is already given: enter it once for all offers, or once under each")
  }

  (rate, in_blocks) = match clauses(body) {
    [rate] => (rate, false)
    [rate, "in blocks"] => (rate, true)
    else => fail expected("a rate, perhaps followed by \", in blocks\"", body)
  }

  (credit, period) = rate.cut_text(" per ")
  per_text = period else fail expected("a rate like \"10 to 15 days per 30\"", rate)
  per = Positive.of(phrases.count(per_text.trim_suffix("days").trim_suffix("day").trim()))
    else fail mistake("good time can't be per 0 days")
  days =
    @offer.rules.assume("Good time per {per.with_noun("day")}", :days, phrases.days(credit.trim()))
  @offer.rules.good_time = GoodTimeRule { days, per, in_blocks }
}

// A question is answered once for an offer, whether that's above the offers or under it.
fn Draft.note_answered(edit self, question: Question) {
  if question.covers_every_offer and not @is_above_offers() {
    fail mistake("this rule covers every offer, so put it above them")
  }

  if @answered.has(question) {
    if question is not :adding_up { fail mistake("this rule is already given") }
    fail mistake(
      "whether terms are added up is already given: enter it once for all offers, or once under each"
    )
  }

  @answered.push(question)
}

pub fn Draft.answer(edit self, question: Question, body: Str) {
  @note_answered(question)
  edit rules = @offer.rules
  match question {
    // These two are assumptions in every case, since they're unsure if they're left out.
    :served_time_earns =>
      rules.assumptions[offers.served_time_earns].values = phrases.yes_or_no(body)
    :credit_carries_over =>
      rules.assumptions[offers.credit_carries_over].values = phrases.yes_or_no(body)

    // This takes its place among the lines, since that tells whether the offers share it.
    :adding_up => {
      id = rules.assume("Consecutive terms are added up", :yes_or_no, phrases.yes_or_no(body))
      rules.adding_up = id
    }

    // This can't be unsure, so it's no assumption at all.
    :moves_to_friday => {
      if body is not "yes" | "no" { fail expected("yes or no", body) }
      @offer.moves_to_friday = body == "yes"
    }
  }
}

fn Draft.add_program(edit self, name: Str, body: Str) {
  [wait, takes, earns] = clauses(body)
    else fail expected("\"wait 30 to 90 days, takes 120 days, earns 60 days\" or the like", body)

  lengths = phrases.days(after("takes", takes))
  if lengths.has(0) { fail mistake("a program takes at least a day") }

  edit rules = @offer.rules
  program = ProgramRule {
    name,
    wait: rules.assume("Wait for {name}", :days, phrases.days(after("wait", wait))),
    length: rules.assume("Length of {name}", :days, lengths),
    credit: rules.assume("Credit for {name}", :days, phrases.days(after("earns", earns))),
  }

  rules.programs.push(program)
}

fn Draft.add_loss(edit self, name: Str, body: Str) {
  [credit, when] =
    clauses(body) else fail expected("\"0 or 30 days, on day 200\" or the like", body)
  days = phrases.values(after("on day", when))
  if days.has(0) {
    fail mistake("the first day is day 1, the day of sentencing")
  }

  edit rules = @offer.rules
  loss = LossRule {
    name,
    credit: rules.assume("Credit lost for {name}", :days, phrases.days(credit)),
    day: rules.assume("Day of {name}", :day_of_sentence, days),
  }

  rules.losses.push(loss)
}

fn read_term(name: Str, body: Str) -> Term {
  match clauses(body) {
    [_] if name.lower_ascii().contains("minimum") => fail mistake(
      "a minimum goes after the length, as in \"term Theft: 3 years, minimum 18 months\""
    )
    [length] => Term { name, length: phrases.length(length) }
    [length, minimum] => Term {
      name,
      length: phrases.length(length),
      minimum: phrases.minimum(after("minimum", minimum)),
    }
    else => fail expected("a length, perhaps followed by \", minimum ...\"", body)
  }
}

// `term` begins a sequence, `with` joins the term above it, and `then` follows that.
type Joining = term | with_last | then

fn first_name(sequence: Sequence) -> Str { sequence.groups[0].terms[0].name }

// A `then` follows only the latest `term`, but below one with no `then` it could mean both. A draft
// has its thens first, so if the `term` before the latest has one, they all do.
fn check_then(sequences: [Sequence]) {
  if sequences.last_items(2) is [earlier, latest] and earlier.groups.size <= 1 {
    fail mistake(
      "it isn't clear what this \"then\" follows, since \"{first_name(earlier)}\" has no \"then\" "
        + "of its own: use \"with\" for \"{first_name(latest)}\" if it follows both terms, and "
        + "otherwise list the terms that have a \"then\" first"
    )
  }
}

fn Draft.add_term(edit self, joining: Joining, take term: Term) {
  if @is_above_offers() { fail mistake("a term has to come under an \"offer:\" line") }
  if joining is :term { @offer.sequences.push(Sequence { groups: [] }) }
  if @offer.sequences.is_empty() {
    fail mistake("an offer's first term has to begin with \"term\"")
  }

  if joining is :then { check_then(@offer.sequences) }

  sentencing = @offer.sentencing
  edit groups = @offer.sequences[@offer.sequences.size - 1].groups
  if joining is not :with_last { groups.push(Group { terms: [] }) }
  groups[groups.size - 1].terms.push(term)

  if not @offer.ends_on_calendar() { fail mistake("the terms could run past the year 9999") }

  if term.minimum_end(sentencing) > term.length.end(sentencing) {
    fail mistake("the minimum is longer than the term")
  }
}

pub fn Draft.add_entry(edit self, entry: Entry, line_number: Int) {
  Entry { keyword, head, name, body } = entry
  match keyword {
    :served => @add_served(name, body, is_disputed: false)
    :disputed => @add_served(name, body, is_disputed: true)
    :program => @add_program(name, body)
    :loss => @add_loss(name, body)
    :term => @add_term(:term, read_term(name, body))
    :with_last => @add_term(:with_last, read_term(name, body))
    :then => @add_term(:then, read_term(name, body))
  }

  if not keyword.may_share_name { @use_heading(head, body, line_number) }
}
