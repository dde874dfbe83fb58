// Reads a case file. README.md describes its lines.
import unicode
import ./cases { Case, max_walks }
import ./credit { Positive }
import ./offers { AssumptionId, GoodTimeRule, LossRule, Offer, ProgramRule, Rules, Values }
import ./phrases { Mistake, Period, expected }
import ./terms { Day, Group, Length, Term }
import ./walk { Sequence }

// `line` is none for a problem with the file as a whole.
pub data Problem { line: Int?, message: Text }

type FirstUse { line_number: Int, gives_dates: Bool }

// A sequence is a `term` line and those that join it, and each `then` gives it another group.
spec fn has_thens_first(sequences: [Sequence]) -> Bool {
  every at, later in sequences {
    later.groups.size <= 1 or every earlier in sequences[..at] { earlier.groups.size > 1 }
  }
}

// An offer as far as it's been read. The lines above the first offer go in a draft with no name,
// and each offer starts as a copy of that. A heading is a line's keyword and name, in lower case.
type Draft { offer: Offer, periods: List<Period> = [], headings: Map<Text, FirstUse> = Map() }
  claim has_thens_first(@offer.sequences)

fn mistake(take message: Text) -> Mistake { Mistake { message } }

fn gives_dates(body: Str) -> Bool { body.has('-') }

// A heading may only be used again if both lines give dates, which `add_period` keeps apart.
fn Draft.use_heading(edit self, head: Str, body: Str, line_number: Int) {
  heading = head.lower_ascii()
  first = @headings.get(heading) else {
    @headings[heading] = FirstUse { line_number, gives_dates: gives_dates(body) }
    return
  }

  if not (first.gives_dates and gives_dates(body)) {
    fail mistake(
      "\"{head}\" is already on line {first.line_number}: use different names if both should count"
    )
  }
}

// Returns the number of days between dates, which mustn't have been entered before.
fn Draft.add_period(edit self, text: Str) -> Int {
  period = phrases.period(text)
  if period.last >= @offer.sentencing {
    fail mistake("time served has to end before sentencing, which is day 1 of the sentence")
  }

  for other in @periods {
    day = max(period.first, other.first)
    if day <= min(period.last, other.last) {
      fail mistake("{terms.date_of(day)} is in an earlier line too, and can only count once")
    }
  }

  @periods.push(period)
  period.last - period.first + 1
}

fn Draft.add_served(edit self, name: Str, body: Str, is_disputed: Bool) {
  if ["good time", "good-time"].any(words => name.lower_ascii().contains(words)) {
    fail mistake(
      "\"served\" and \"disputed\" lines are days in custody, which count toward a minimum: "
        + "enter good time as credit instead, as in "
        + "\"program Disputed good time: wait 0 days, takes 1 day, earns 0 or 60 days\""
    )
  }

  var values: Values = if gives_dates(body) { [@add_period(body)] } else { phrases.days(body) }
  if is_disputed and values.size == 1 and values[0] > 0 { values = [0, values[0]] }

  kind = if is_disputed { "Disputed days" } else { "Days served" }
  label = if name.is_empty() { "{kind}" } else { "{kind}, {name}" }
  id = @offer.rules.assume(label, :days, values)
  @offer.rules.served.push(id)
  if not @offer.begins_on_calendar() {
    fail mistake("the time served would begin before the year 0")
  }
}

fn clauses(body: Str) -> List<Str> { body.split(',').map(clause => clause.trim()) }

fn after(word: Str, clause: Str) -> Str {
  (clause.strip_prefix("{word} ") else fail expected("\"{word} ...\"", clause)).trim()
}

fn Draft.add_good_time(edit self, body: Str) {
  if @offer.rules.good_time is not none {
    fail mistake("good time is already given: enter it once for all offers, or once under each")
  }

  (rate, in_blocks) = match clauses(body) {
    [rate] => (rate, false)
    [rate, "in blocks"] => (rate, true)
    else => fail expected("a rate, perhaps followed by \", in blocks\"", body)
  }

  (credit, period) = rate.cut_text(" per ")
  per_text = period else fail expected("a rate like \"10 to 15 days per 30\"", rate)
  per = Positive.of(phrases.count(per_text.trim_suffix("days").trim_suffix("day").trim()))
    else fail mistake("good time can't be per 0 days")
  days =
    @offer.rules.assume("Good time per {per.with_noun("day")}", :days, phrases.days(credit.trim()))
  @offer.rules.good_time = GoodTimeRule { days, per, in_blocks }
}

fn Draft.add_adding_up(edit self, body: Str) {
  if @offer.rules.adding_up is not none {
    fail mistake(
      "whether terms are added up is already given: enter it once for all offers, or once under each"
    )
  }

  id = @offer.rules.assume("Consecutive terms are added up", :yes_or_no, phrases.yes_or_no(body))
  @offer.rules.adding_up = id
}

fn Draft.add_program(edit self, name: Str, body: Str) {
  [wait, takes, earns] = clauses(body)
    else fail expected("\"wait 30 to 90 days, takes 120 days, earns 60 days\" or the like", body)

  lengths = phrases.days(after("takes", takes))
  if lengths.has(0) { fail mistake("a program takes at least a day") }

  edit rules = @offer.rules
  program = ProgramRule {
    name,
    wait: rules.assume("Wait for {name}", :days, phrases.days(after("wait", wait))),
    length: rules.assume("Length of {name}", :days, lengths),
    credit: rules.assume("Credit for {name}", :days, phrases.days(after("earns", earns))),
  }

  rules.programs.push(program)
}

fn Draft.add_loss(edit self, name: Str, body: Str) {
  [credit, when] =
    clauses(body) else fail expected("\"0 or 30 days, on day 200\" or the like", body)
  days = phrases.values(after("on day", when))
  if days.has(0) {
    fail mistake("the first day is day 1, the day of sentencing")
  }

  edit rules = @offer.rules
  loss = LossRule {
    name,
    credit: rules.assume("Credit lost for {name}", :days, phrases.days(credit)),
    day: rules.assume("Day of {name}", :day_of_sentence, days),
  }

  rules.losses.push(loss)
}

fn read_term(name: Str, body: Str) -> Term {
  match clauses(body) {
    [_] if name.lower_ascii().contains("minimum") => fail mistake(
      "a minimum goes after the length, as in \"term Theft: 3 years, minimum 18 months\""
    )
    [length] => Term { name, length: phrases.length(length) }
    [length, minimum] => Term {
      name,
      length: phrases.length(length),
      minimum: phrases.minimum(after("minimum", minimum)),
    }
    else => fail expected("a length, perhaps followed by \", minimum ...\"", body)
  }
}

// `term` begins a sequence, `with` joins the term above it, and `then` follows that.
type Joining = term | with_last | then

fn first_name(sequence: Sequence) -> Str { sequence.groups[0].terms[0].name }

// A `then` follows only the latest `term`, but below one with no `then` it could mean both. A draft
// has its thens first, so if the `term` before the latest has one, they all do.
fn check_then(sequences: [Sequence]) {
  if sequences.last_items(2) is [earlier, latest] and earlier.groups.size <= 1 {
    fail mistake(
      "it isn't clear what this \"then\" follows, since \"{first_name(earlier)}\" has no \"then\" "
        + "of its own: use \"with\" for \"{first_name(latest)}\" if it follows both terms, and "
        + "otherwise list the terms that have a \"then\" first"
    )
  }
}

fn Draft.add_term(edit self, joining: Joining, take term: Term) {
  if @offer.name.is_empty() { fail mistake("a term has to come under an \"offer:\" line") }
  if joining is :term { @offer.sequences.push(Sequence { groups: [] }) }
  if @offer.sequences.is_empty() {
    fail mistake("an offer's first term has to begin with \"term\"")
  }

  if joining is :then { check_then(@offer.sequences) }

  sentencing = @offer.sentencing
  edit groups = @offer.sequences[@offer.sequences.size - 1].groups
  if joining is not :with_last { groups.push(Group { terms: [] }) }
  groups[groups.size - 1].terms.push(term)

  if not @offer.ends_on_calendar() { fail mistake("the terms could run past the year 9999") }

  if term.minimum_end(sentencing) > term.length.end(sentencing) {
    fail mistake("the minimum is longer than the term")
  }
}

type Reader { common: Draft, drafts: List<Draft> = [], answered: List<Text> = [] }

fn Reader.add_offer(edit self, name: Str) {
  if name.is_empty() {
    fail mistake("an offer needs a name, as in \"offer: Plea to theft\"")
  }

  if @drafts.any(draft => draft.offer.name == name) {
    fail mistake("there's already an offer with this name")
  }

  @drafts.push(Draft { ..@common, offer: Offer { ..@common.offer, name } })
}

// A rule that covers every offer is given once, above them.
fn Reader.note_answered(edit self, heading: Str) {
  if not @drafts.is_empty() {
    fail mistake("this rule covers every offer, so put it above them")
  }

  if @answered.has(heading) { fail mistake("this rule is already given") }

  @answered.push(heading)
}

fn Reader.answer(edit self, heading: Str, question: AssumptionId, body: Str) {
  @note_answered(heading)
  @common.offer.rules.assumptions[question].values = phrases.yes_or_no(body)
}

fn Reader.answer_weekend(edit self, heading: Str, body: Str) {
  @note_answered(heading)
  if body is not "yes" | "no" { fail expected("yes or no", body) }
  @common.offer.moves_to_friday = body == "yes"
}

// The line has one plain space between words.
fn Reader.add_line(edit self, line: Str, line_number: Int) {
  // A name may hold a colon, as a docket number does.
  if line.cut(':') is (label, some(name)) and label.trim().equals_no_case_ascii("offer") {
    phrases.check_name(name.trim().lower_ascii())
    return @add_offer(name.trim())
  }

  (head, some(rest)) = line.cut_last(':') else fail expected("a line with a colon", line)
  heading = head.trim().lower_ascii()
  body = rest.trim().lower_ascii()
  phrases.check_name(heading)
  if heading == "time served earns good time" {
    return @answer(heading, offers.served_time_earns, body)
  }

  if heading == "leftover credit carries over" {
    return @answer(heading, offers.credit_carries_over, body)
  }

  if heading == "weekend release moves to friday" { return @answer_weekend(heading, body) }

  edit draft = if @drafts.is_empty() { @common } else { @drafts[@drafts.size - 1] }
  if heading == "good time" { return draft.add_good_time(body) }
  if heading == "consecutive terms are added up" { return draft.add_adding_up(body) }

  keyword = heading.cut(' ').0
  name = head.trim().cut(' ').1 else ""
  match keyword {
    "served" => draft.add_served(name, body, is_disputed: false)
    "disputed" => draft.add_served(name, body, is_disputed: true)
    "program" | "loss" | "term" | "with" | "then" if name.is_empty() => {
      fail mistake("\"{keyword}\" needs a name before the colon")
    }
    "program" => draft.add_program(name, body)
    "loss" => draft.add_loss(name, body)
    "term" => draft.add_term(:term, read_term(name, body))
    "with" => draft.add_term(:with_last, read_term(name, body))
    "then" => draft.add_term(:then, read_term(name, body))
    "sentencing" => fail mistake("the sentencing date is already given")
    else => fail expected(
      "served, disputed, good time, program, loss, offer, term, with, then or a yes-or-no rule",
      head.trim(),
    )
  }

  if keyword is "served" | "disputed" | "program" | "loss" {
    draft.use_heading(head.trim(), body, line_number)
  }
}

fn Reader.new(first_line: Str) -> Reader {
  (head, rest) = first_line.cut(':')
  if head.trim().equals_no_case_ascii("sentencing") and rest is some(date) {
    offer = Offer {
      name: "",
      sentencing: phrases.date(date.trim()),
      sequences: [],
      rules: Rules {},
    }

    return Reader { common: Draft { offer } }
  }

  fail expected("the sentencing date first, as in \"sentencing: 2027-03-01\"", first_line)
}

// Testing a question both ways doubles the work, so that's skipped if no offer raises it.
fn settle_idle_questions(edit all: [Offer], shared: Size) {
  can_earn =
    all.any(offer => offer.rules.good_time is not none and not offer.rules.served.is_empty())
  can_carry = all.any(offer => offer.may_carry_over())
  any_can_add = all.any(offer => offer.has_consecutive_terms())
  for edit offer in all {
    if not can_earn {
      offer.rules.assumptions[offers.served_time_earns].values = [0]
    }

    if not can_carry {
      offer.rules.assumptions[offers.credit_carries_over].values = [0]
    }

    if offer.rules.adding_up is some(id) {
      can_add = if id < shared { any_can_add } else { offer.has_consecutive_terms() }
      if not can_add { offer.rules.assumptions[id].values = [0] }
    }
  }
}

fn Reader.finish(self) -> Case {
  shared = @common.offer.rules.assumptions.size
  var all = @drafts.map(draft => draft.offer)
  if all.is_empty() { fail mistake("there's no \"offer:\" line") }
  if all.first_where(offer => offer.sequences.is_empty()) is some(offer) {
    fail mistake("the offer \"{offer.name}\" has no terms")
  }

  settle_idle_questions(edit all, shared)
  if all.first_where(offer => offer.rules.good_time is none) is some(without)
      and all.any(offer => offer.rules.good_time is not none) {
    fail mistake(
      "the offer \"{without.name}\" has no good time, but another has: put the \"good time\" line "
        + "above the offers, or write \"good time: 0 days per 30\" under this offer"
    )
  }

  if all.first_where(offer => offer.has_consecutive_terms() and offer.rules.adding_up is none)
        is some(without)
      and all.any(offer => offer.rules.adding_up is not none) {
    fail mistake(
      "the offer \"{without.name}\" doesn't say whether its terms are added up, but another does: put "
        + "the \"consecutive terms are added up\" line above the offers, or under this offer too"
    )
  }

  if cases.has_too_many_walks(all) {
    fail mistake(
      "there are more than {max_walks.with_commas()} combinations: "
        + "take wide ranges in steps, as in \"0 to 360 by 30 days\""
    )
  }

  Case { sentencing: @common.offer.sentencing, shared, offers: all }
}

// Pasted text can hold these: the zero-width space, non-joiner and joiner, the word joiner, the
// byte-order mark and the soft hyphen.
fn is_invisible(char: Char) -> Bool {
  char is '\u{200b}' | '\u{200c}' | '\u{200d}' | '\u{2060}' | '\u{feff}' | '\u{ad}'
}

fn without_invisibles(text: Str) -> Text {
  var visible = ""
  for char in text.chars {
    if not is_invisible(char) { visible.push_char(char) }
  }

  visible
}

pub fn parse(text: Str) -> Case {
  // No offer that lacks a rate of good time is compared with one that has a rate.
  claim if succeeds {
    every one in result.offers {
      every other in result.offers {
        (one.rules.good_time is none) == (other.rules.good_time is none)
      }
    }
  }

  // If any offer is told whether its terms are added up, so is each that has consecutive terms.
  claim if succeeds and result.offers.any(offer => offer.rules.adding_up is not none) {
    every offer in result.offers { offer.is_concurrent() or offer.rules.adding_up is not none }
  }

  // No `then` comes below a `term` line that it doesn't follow, unless that has a `then` too.
  claim if succeeds {
    every offer in result.offers { has_thens_first(offer.sequences) }
  }

  var reader: Reader? = none
  for index, typed in without_invisibles(text).lines() {
    // This covers comments too, since an editor may show such a character as the end of a line.
    if typed.trim().chars.any(char => char != '\t' and char.is_unsafe_to_print()) {
      fail Problem { line: index + 1, message: "the line has a control character in it" }
    }

    line = unicode.words(typed).join(" ")
    if line.is_empty() or line.starts_with("#") { continue }

    {
      if edit reader is some(started) {
        started.add_line(line, index + 1)
      } else {
        reader = Reader(line)
      }
    } catch e {
      fail Problem { line: index + 1, message: e.message }
    }
  }

  finished = reader else fail Problem { line: none, message: "there's no \"sentencing:\" line" }
  finished.finish() catch e { fail Problem { line: none, message: e.message } }
}
