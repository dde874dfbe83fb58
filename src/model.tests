// Makes up cases, and works out their dates from README.md's words. It calls none of the program's
// code, and keeps a calendar of its own.
import sim
import ./drawn

type Date { year: Int, month: Int, day: Int }

fn month_length(year: Int, month: Int) -> Int {
  is_leap = year % 4 == 0 and (year % 100 != 0 or year % 400 == 0)
  [31, 28 + Int(is_leap), 31, 30, 31, 30, 31, 31, 30, 31, 30, 31][month - 1]
}

fn Date.next(self) -> Date {
  if @day < month_length(@year, @month) { return Date { ..self, day: @day + 1 } }
  Date { year: @year + @month / 12, month: @month % 12 + 1, day: 1 }
}

fn Date.previous(self) -> Date {
  if @day > 1 { return Date { ..self, day: @day - 1 } }
  if @month == 1 { return Date { year: @year - 1, month: 12, day: 31 } }
  Date { year: @year, month: @month - 1, day: month_length(@year, @month - 1) }
}

fn Date.written(self) -> Text { "{@year}-{@month.zero_pad(2)}-{@day.zero_pad(2)}" }

// Sunday is 0 and Saturday is 6. January 1, 1995, was a Sunday.
fn Date.weekday(self) -> Int {
  var days = @day - 1
  for month in 1..@month { days += month_length(@year, month) }
  for year in 1995..@year { days += 337 + month_length(year, 2) }
  days % 7
}

// Counts the days until the same day of the month has come around this many times.
fn days_in(months: Int, start: Date) -> Int {
  var date = start, count = 0
  while (date.year * 12 + date.month, date.day)
      < (start.year * 12 + start.month + months, start.day) {
    date = date.next()
    count += 1
  }

  count
}

// A term's minimum is `percent` of it, or else `minimum_months`.
type Term { months: Int, days: Int, percent: Int?, minimum_months: Int }

// Every number that can vary is a position in `choices`.
pub type Case {
  sentencing: Date,
  pub text: Text = "",
  choices: List<List<Int>> = [],
  served: List<Int> = [],
  rate: Int = 0,
  per: Int = 1,
  in_blocks: Bool = false,
  programs: List<(Int, Int, Int)> = [],
  losses: List<(Int, Int)> = [],
  sequences: List<List<List<Term>>> = [],
  adding_up: Int? = none,
  moves_to_friday: Bool = false,
}

// Adds a number with up to three values, fewer once there are many combinations.
fn Case.choose(edit self, low: Int, high: Int) -> (Int, Text) {
  count = if @combinations().size > 50 { 1 } else { 1 + Sim.below(3) }
  var values = List.filled_by(count, _ => low + Sim.below(high - low + 1))
  values.sort()
  values.dedup()
  @choices.push(values)
  (@choices.size - 1, values.map(value => "{value}").join(" or "))
}

fn Case.add_term(edit self, keyword: Str) {
  months = sim.one_of([0, 0, 1, 2, 6, 12])
  term = Term {
    months,
    days: sim.one_of([0, 1, Sim.below(90)]),
    percent: if Sim.below(2) == 0 { sim.one_of([0, 100, Sim.below(101)]) } else { none },
    minimum_months: Sim.below(months / 2 + 1),
  }

  minimum = if term.percent is some(percent) {
    "{percent}%"
  } else {
    "{term.minimum_months} months"
  }

  @text += "{keyword} T: {months} months {term.days} days, minimum {minimum}\n"

  if keyword == "term" { @sequences.push([]) }
  edit groups = @sequences[@sequences.size - 1]
  if keyword != "with" { groups.push([]) }
  groups[groups.size - 1].push(term)
}

// A case with one offer. It leans toward the ends of months, and years with or without a leap day.
pub fn any_case() -> Case {
  year = sim.one_of([1999, 2027, 2028, 2099])
  month = sim.one_of([1, 2, 12, 1 + Sim.below(12)])
  day = month_length(year, month) - sim.one_of([0, 1, Sim.below(28)])
  var case = Case { sentencing: Date { year, month, day }, choices: [[0, 1], [0, 1]] }
  case.text = "sentencing: {case.sentencing.written()}\noffer: A\n"

  (served, served_text) = case.choose(0, sim.one_of([3, 120]))
  case.served.push(served)
  case.per = sim.one_of([1, 7, 30, 365])
  case.in_blocks = Sim.below(2) == 0
  (rate, rate_text) = case.choose(0, sim.one_of([case.per / 2, case.per * 2]))
  case.rate = rate
  blocks = if case.in_blocks { ", in blocks" } else { "" }
  case.text += "served: {served_text} days\ngood time: {rate_text} days per {case.per}{blocks}\n"

  // A short reach makes programs and losses fall on the same day.
  reach = sim.one_of([2, 40, 200])
  for number in 0..Sim.below(3) {
    (wait, wait_text) = case.choose(0, reach)
    (takes, takes_text) = case.choose(1, reach)
    (earns, earns_text) = case.choose(0, 90)
    case.programs.push((wait, takes, earns))
    case.text += "program P{number}: wait {wait_text} days, takes {takes_text} days, "
      + "earns {earns_text} days\n"
  }

  for number in 0..Sim.below(3) {
    (credit, credit_text) = case.choose(0, 60)
    (on_day, day_text) = case.choose(1, reach * 2)
    case.losses.push((credit, on_day))
    case.text += "loss L{number}: {credit_text} days, on day {day_text}\n"
  }

  for keyword in drawn.term_keywords(most: 5) { case.add_term(keyword) }
  if case.sequences.all(groups => groups.size == 1) { case.choices[1] = [0] }
  case
}

// The same, with a last line that says whether its terms are added up.
pub fn any_case_with_adding_up() -> Case {
  var case = any_case()
  answer = sim.one_of(["yes", "yes", "no", "unsure"])
  case.text += "consecutive terms are added up: {answer}\n"
  case.adding_up = case.choices.size
  has_then = case.sequences.any(groups => groups.size > 1)
  case.choices.push(if answer == "unsure" and has_then { [0, 1] } else { [Int(answer == "yes")] })
  if answer == "yes" { case.choices[1] = [0] }
  case
}

// Either of those, with weekend releases moved to Friday.
pub fn any_case_with_weekends() -> Case {
  var case = if Sim.below(2) == 0 { any_case() } else { any_case_with_adding_up() }
  case.text = case.text.replace("offer:", "weekend release moves to Friday: yes\noffer:")
  case.moves_to_friday = true
  case
}

fn Case.combinations(self) -> List<List<Int>> {
  var all: List<List<Int>> = [[]]
  for values in @choices {
    all = all.flat_map(start => values.map(value => start + [value]))
  }

  all
}

// Terms that are added up are served as one term of so many days. This gives those, and its
// minimum.
fn added_up(groups: [List<Term>], start: Date) -> (Int, Int) {
  var months = 0, days = 0, minimum = 0
  for terms in groups {
    so_far = days_in(months, start)
    adds = terms.map(term => days_in(months + term.months, start) - so_far + term.days)
    minimums = List.filled_by(terms.size, i => {
      if terms[i].percent is some(percent) { return (adds[i] * percent + 99) / 100 }
      days_in(months + terms[i].minimum_months, start) - so_far
    })

    minimum += minimums.max() else panic("a group has a term")
    ranked = List.filled_by(terms.size, i => (adds[i], terms[i].months, terms[i].days)).sorted()
    months += ranked[ranked.size - 1].1
    days += ranked[ranked.size - 1].2
  }

  (days_in(months, start) + days, minimum)
}

// Returns the number of the last day in custody, where sentencing is day 1. Each day that goes
// toward a minimum is added to `mandatory`.
fn Case.last_day(self, groups: [List<Term>], chosen: [Int], edit mandatory: List<Int>) -> Int {
  var date = @sentencing, number = 0, credit = 0, days_earning = 0, fractions = 0
  for _ in 0..@served.sum(at => chosen[at]) {
    date = date.previous()
    number -= 1
  }

  is_added_up = @adding_up is some(at) and chosen[at] == 1
  for terms in groups.first_items(if is_added_up { 1 } else { groups.size }) {
    // For each term, the days that are still owed, and those that have to be spent inside.
    var owed = terms.map(term => days_in(term.months, date) + term.days)
    var inside = List.filled_by(terms.size, i => {
      if terms[i].percent is some(percent) { return (owed[i] * percent + 99) / 100 }
      days_in(terms[i].minimum_months, date)
    })

    if is_added_up {
      (length, minimum) = added_up(groups, date)
      owed = [length]
      inside = [minimum]
    }

    while inside.any(days => days > 0) or owed.any(days => days > credit) {
      date = date.next()
      number += 1
      if inside.any(days => days > 0) { mandatory.push(number) }
      for edit days in owed { days -= 1 }
      for edit days in inside { days -= 1 }

      if number >= 1 or chosen[0] == 1 {
        days_earning += 1
        fractions += chosen[@rate]
        if not @in_blocks or days_earning % @per == 0 {
          credit += fractions / @per
          fractions %= @per
        }
      }

      for (wait, takes, earns) in @programs {
        if number == chosen[wait] + chosen[takes] { credit += chosen[earns] }
      }

      for (lost, on_day) in @losses {
        if number == chosen[on_day] { credit = max(credit - chosen[lost], 0) }
      }
    }

    credit -= owed.max() else panic("a group has a term")
    if chosen[1] == 0 { (credit, days_earning, fractions) = (0, 0, 0) }
  }

  number
}

// The release date under each combination, with the last choice changing fastest.
pub fn Case.release_dates(self) -> List<Text> {
  @combinations().map(chosen => {
    var mandatory = List<Int>(), last_day = 1
    for groups in @sequences {
      last_day = max(last_day, @last_day(groups, chosen, edit mandatory))
    }

    var date = @sentencing
    for _ in 1..last_day { date = date.next() }

    skipped = [2, 0, 0, 0, 0, 0, 1][date.weekday()]
    friday = last_day - skipped
    if @moves_to_friday and friday >= 1 and mandatory.all(day => day <= friday) {
      for _ in 0..skipped { date = date.previous() }
    }

    date.written()
  })
}
