import sim
import ./drawn
import ./offers { GoodTimeRule, LossRule, Values }
import ./shorthand { case_of }
import ./terms

const whole = """
  # A comment.
  Sentencing: 2027-03-01
  served: 2027-01-01 to 2027-02-28
  disputed Hospital: 2026-12-01 to 2026-12-10
  disputed Other county: 3 to 5 days
  time served earns good time: Yes
  program GED: wait 30 or 60 days, takes 100 days, earns 45 days

  offer: Plea in 1:26-cr-12
  term Count 1: 2 years, minimum 85%
  with Count 2: 1 year
  then Count #3: 6 months, minimum 30 days
  term Violation in 1:24-cr-7: 90 days
  good time: 10 to 12 days per 30 days, in blocks

  offer: B
  term Count 1: 1 year
  loss Fight: 0 or 30 days, on day 50 to 51
  good time: 0 days per 30
  """

test "a file with every kind of line" {
  case = parse(whole)
  [a, b] = case.offers else panic("there are two offers")
  expect case.shared == 8
  expect a.name == "Plea in 1:26-cr-12"
  expect a.sequences.map(one => one.groups.map(group => group.terms.map(term => term.name)))
    == [[["Count 1", "Count 2"], ["Count #3"]], [["Violation in 1:24-cr-7"]]]
  expect a.rules.assumptions.map(one => "{one.values}").join(" ")
    == "[1] [0, 1] [59] [0, 10] [3, 4, 5] [30, 60] [100] [45] [10, 11, 12]"
  expect a.rules.good_time == GoodTimeRule { days: 8, per: 30, in_blocks: true }
  expect a.rules.losses.is_empty()
  expect b.rules.good_time == GoodTimeRule { days: 10, per: 30, in_blocks: false }
  expect b.rules.losses == [LossRule { name: "Fight", credit: 8, day: 9 }]
  expect b.rules.assumptions[..8] == a.rules.assumptions[..8]
}

test "a no-break space is a space like any other" {
  space = each("\u{a0}", "\u{202f}")
  expect parse("{space}\n{whole.replace(" ", space)}") == parse(whole)
}

test "a rule that's left out is tested both ways, if an offer raises it" {
  expect case_of("offer: A|term a: 1 day").offers[0].rules.combinations() == 1
  raised = case_of("served: 9 days|good time: 1 day per 2|offer: A|term a: 1 day|then b: 1 day")
  expect raised.offers[0].rules.combinations() == 4
}

test "a question is only left out if its answer changes no date" (_seed: u32) {
  set_time_limit(120s)
  text = drawn.any_case()
  trace(text)
  case = parse(text)
  for (id, question) in [
    (offers.served_time_earns, "time served earns good time"),
    (offers.credit_carries_over, "leftover credit carries over"),
  ] {
    entered: Values = if text.contains("{question}: no") {
      [0]
    } else if text.contains("{question}: yes") {
      [1]
    } else {
      [0, 1]
    }

    for offer in case.offers {
      if offer.rules.assumptions[id].values == entered { continue }
      var answered = copy offer
      answered.rules.assumptions[id].values = [1]
      expect offer.rules.assumptions[id].values == [0]
      expect offers.plain_releases(answered) == offers.plain_releases(offer)
    }
  }
}

test "adding up is only left out if it changes no date" (_seed: u32) {
  set_time_limit(120s)
  text = drawn.any_case().replace("added up: no", "added up: yes")
  trace(text)
  for offer in parse(text).offers {
    if offer.rules.adding_up is some(id) and offer.rules.assumptions[id].values == [0] {
      expect offers.plain_releases(offer.reading(true)) == offers.plain_releases(offer)
    }
  }
}

test "\"unsure\" above the offers is tested for all of them, if any has a \"then\"" {
  lines = "consecutive terms are added up: unsure|leftover credit carries over: no"
    + "|offer: A|term a: 1 day|offer: B|term a: 1 day"
  expect case_of(lines).offers.map(offer => offer.rules.combinations()) == [1, 1]
  expect case_of("{lines}|then b: 1 day").offers.map(offer => offer.rules.combinations()) == [2, 2]
}

fn expect_last_line_refused(lines: Str, message: Str) {
  _ = case_of(lines) catch problem {
    expect problem.line == lines.count("|") + 2
    expect problem.message.contains(message)
    return
  }

  panic("the mistake was accepted")
}

test "a mistake is refused, with its line" {
  (lines, message) = each(
    ("sentencing: 2027-03-02", "already given"),
    ("served 30 days", "a colon"),
    ("parole: 1 year", "but found \"parole\""),
    (": 1 year", "but found \"\""),
    ("served: 2027-02-01 to 2027-03-01", "before sentencing"),
    ("served: 2027-01-01 to 2027-01-09|disputed: 2027-01-09 to 2027-01-20", "2027-01-09 is in an"),
    (
      "served: 2027-01-05 to 2027-01-05|offer: A|served: 2027-01-01 to 2027-01-09",
      "2027-01-05 is in an",
    ),
    ("disputed: 2027-01-05", "both the first and the last day"),
    ("served: 999999 days", "before the year 0"),
    ("good time: 1 day per 0", "per 0"),
    ("good time: 1 day", "a rate like"),
    ("good time: 1 day per 2|offer: A|good time: 1 day per 3", "already given"),
    ("program: wait 1 day, takes 1 day, earns 1 day", "needs a name"),
    ("program a: wait 1 day, takes 0 to 2 days, earns 1 day", "at least a day"),
    ("program a: takes 1 day, wait 1 day, earns 1 day", "takes ..."),
    ("loss a: 5 days, on day 0", "day 1"),
    ("leftover credit carries over: no|leftover credit carries over: yes", "already given"),
    ("offer: A|leftover credit carries over: no", "above them"),
    ("consecutive terms are added up: maybe", "yes, no or unsure"),
    ("consecutive terms are added up: no|consecutive terms are added up: no", "already given"),
    ("consecutive terms are added up: no|offer: A|consecutive terms are added up: no", "already"),
    ("offer: A|consecutive terms are added up: yes|consecutive terms are added up: no", "already"),
    (
      "consecutive terms are added up: yes|offer: A|term a: 9 years|then b: 1 year, minimum 2 years",
      "longer than the term",
    ),
    ("weekend release moves to Friday:", "yes or no"),
    ("weekend release moves to Friday: no|Weekend release moves to friday: no", "already given"),
    ("offer: A|weekend release moves to Friday: no", "above them"),
    ("term a: 1 year", "under an"),
    ("offer:", "needs a name"),
    ("offer: A|offer: A", "already an offer"),
    ("offer: \u{1b}[2J", "control character"),
    ("offer: A|then a: 1 year", "first term"),
    ("offer: A|term a: 1 year, minimum 13 months", "longer than the term"),
    ("offer: A|term a: 1 year, minimum 9000 years", "past the year 9999"),
    ("offer: A|term a: 5000 years|then b: 5000 years", "past the year 9999"),
  )
  expect_last_line_refused(lines, message)
}

test "of two mistakes on one line, the one that's checked first is reported" {
  (lines, message) = each(
    ("offer: A|time served earns good time: maybe", "above them"),
    (
      "weekend release moves to Friday: no|offer: A|weekend release moves to Friday: no",
      "above them",
    ),
    ("time served earns good time: no|time served earns good time: maybe", "this rule is already"),
    ("consecutive terms are added up: no|consecutive terms are added up: maybe", "up is already"),
    ("good time: 1 day per 2|good time: lots", "good time is already"),
    ("loss a: 1 day, on day 1|loss a: 1 day, on day 0", "the first day is day 1"),
    ("served: 1 day|served: soon", "a number of days"),
    ("term: soon", "needs a name"),
    ("term a: soon", "a length like"),
    ("parole: early: 1 year", "one colon"),
    ("sentencing again: soon", "already given"),
    ("offer A: 1 year", "but found \"offer A\""),
    ("good time credit: 1 day per 2", "but found \"good time credit\""),
  )
  expect_last_line_refused(lines, message)
}

// The offer above, whose `term` lines have no `then`, has no bearing on this one.
test "terms in any order are joined as typed, or else the first unclear \"then\" is refused" {
  keywords: List<Str> = ["term"] + List.filled_by(each(0..=6), _ => each("term", "with", "then"))
  lines = "offer: A|term a: 1 day|term b: 1 day|offer: B|"
    + keywords.map(keyword => "{keyword} t: 1 year").join("|")

  // It's unclear if, anywhere above it, one `term` comes after another with no `then` between.
  unclear = List
    .filled_by(keywords.size, at => {
      above = keywords[..at].filter(keyword => keyword != "with").join(" ")
      keywords[at] == "then" and above.contains("term term")
    })
    .find(true)

  case = case_of(lines) catch problem {
    expect unclear is some(at) and problem.line == at + 6
    expect problem.message.contains("use \"with\"")
    return
  }

  expect unclear is none
  joined = case.offers[1].sequences.map(sequence => {
    groups = sequence.groups.map(group => " with".repeat(group.terms.size - 1))
    "term{groups.join(" then")}"
  })

  expect joined.join(" ") == keywords.join(" ")
}

test "a stray colon doesn't turn what was entered into a name" {
  line = each(
    "term Burglary: 3 years, minimum: 18 months",
    "term Burglary 3 years, minimum: 18 months",
    "term Burglary, minimum 18 months: 3 years",
    "term Murder: life, minimum: 25 years",
    "term Burglary: 3 years, then Escape: 1 year",
    "term Count 1:3 years, then Count 2:1 year",
    "served Count 1:0 or: 1 days",
    "served jail: 30 days # was: 40 days",
    "served jail: 2026-10-12 to 2027-02-28, disputed hospital: 21 days",
    "offer: B, good time: 10 days per 30",
  )
  lines = "offer: A|term a: 1 day|{line}|term b: 1 day"
  expect case_of(lines) fails Problem { line: some(4), .. }
}

test "a length or a date may follow a statute number in any name, but never a colon" {
  amount = each(
    "2 years",
    "1 Year 6 months",
    "1,000 days",
    "0 or 30 days",
    "0 to 90 by 15 days",
    "2 to 4 years",
    "2026-10-12",
    "2026-10-12 to 2027-02-28",
  )
  ending = each("", ", count 2", " then Escape")
  line = each(
    "offer: NAME|term b: 1 day",
    "term NAME: 1 year",
    "with NAME: 1 year",
    "then NAME: 1 year",
    "served NAME: 9 days",
    "disputed NAME: 2027-01-01 to 2027-01-09",
    "program NAME: wait 0 days, takes 1 day, earns 9 days",
    "loss NAME: 9 days, on day 1",
  )
  lines = "offer: A|term a: 1 day|{line}"
  for number in ["R.S. 14:67", "14:67,", "14:67.1", "14:62 or 67", "14:62,67", "1:24-cr-7"] {
    name = "{number} {amount}{ending}"
    expect "{case_of(lines.replace("NAME", name))}" == "{case_of(lines)}".replace("NAME", name)
  }

  for before in ["Count 1:", "Count 1: ", "14:67 2 years, Count 1:"] {
    slip = lines.replace("NAME", "{before}{amount}{ending}")
    expect case_of(slip) fails Problem { line: some(4), .. }
  }
}

test "a term that has a minimum may be named for it" {
  case = case_of("offer: A|term Mandatory Minimum: 5 years, minimum 100%")
  expect case.offers[0].sequences[0].groups[0].terms[0].minimum == :share(100)
}

// A drawn case, with the names and the spacing that a lawyer might use.
fn any_typed_case() -> Text {
  name = sim.one_of([
    "Theft",
    "Count 1",
    "in 1:24-cr-7",
    "1:CR-24-7, count 2",
    "14:62 or 2C:18-2",
    "R.S. 14:67 2 years",
    "14:62 2026-10-12",
  ])
  var text = drawn.any_case().replace("offer: ", "offer: {name} ")
  for letter in ["s", "p", "l", "t"] { text = text.replace(" {letter}:", " {name}:") }
  text.replace(": ", sim.one_of([": ", ":", " : "]))
}

// Runs two lines together, or adds a colon after a word, or moves a term's colon to its minimum.
fn with_a_slip(text: Str) -> Text {
  var lines = text.lines().map(line => "{line}")
  at = Sim.below(lines.size)
  if at > 0 and Sim.below(2) == 0 {
    second = lines.remove(at)
    lines[at - 1] += sim.one_of([" ", ", ", "; ", " # "]) + second
  } else if lines[at].contains("minimum") and Sim.below(2) == 0 {
    lines[at] = lines[at].replace(":", " ").replace("minimum", "minimum:")
  } else {
    var words = lines[at].words().map(word => "{word}")
    words[Sim.below(words.size)] += ":"
    lines[at] = words.join(" ")
  }

  lines.join("\n")
}

test "a case is accepted with any such names, and refused with any such slip" (_seed: u32) {
  text = any_typed_case()
  trace(text)
  expect parse(text).offers.size == text.count("offer")
  for _ in 0..20 {
    typed = with_a_slip(text)
    trace(typed)
    expect parse(typed) fails Problem { line: some(_), .. }
  }
}

test "a comment doesn't hide what an editor shows as the next line" {
  lines = "offer: A|term a: 1 year|# The second count{each("\r", "\u{2028}")}then b: 1 year"
  expect case_of(lines) fails Problem { line: some(4), .. }
}

test "however one line ends, the next is read, or else the case is refused" (_seed: u32) {
  text = drawn.any_case()
  ending = sim.one_of(["\n", "\r\n", "\r", "\u{b}", "\u{c}", "\u{85}", "\u{2028}", "\u{2029}"])
  var lines = text.lines().map(line => "{line}")
  lines.insert(Sim.below(lines.size + 1), "# A note.")
  at = Sim.below(lines.size)
  typed = lines[..at].join("\n") + ending + lines[at..].join("\n")
  trace(typed)
  case = parse(typed) catch _ {
    expect not ending.ends_with("\n")
    return
  }

  expect case == parse(text)
}

type Outcome = accepted(Case) | refused(Problem)

fn outcome(text: Str) -> Outcome {
  :accepted(parse(text) catch problem { return :refused(problem) })
}

// At worst, every character has one on each side, even between a carriage return and a line feed.
fn with_invisibles(text: Str) -> Text {
  rarity = sim.one_of([1, 10, 100])
  var typed = ""
  for piece in text.char_list().map(char => "{char}") + [""] {
    count = if Sim.below(rarity) == 0 { 1 + Sim.below(2) } else { 0 }
    for _ in 0..count {
      typed += sim.one_of(["\u{200b}", "\u{200c}", "\u{200d}", "\u{2060}", "\u{feff}", "\u{ad}"])
    }

    typed += piece
  }

  typed
}

test "invisible characters change neither a case nor its refusal, wherever they are" (_seed: u32) {
  good = sim.one_of([any_typed_case(), "{whole}"])
  for text in [good, good.replace("\n", "\r\n"), with_a_slip(any_typed_case())] {
    typed = with_invisibles(text)
    trace(typed)
    expect outcome(typed) == outcome(text)
  }
}

test "the characters next to the invisible ones are kept in a name, or refused as before" {
  name = "a{each("\u{ac}", "\u{ae}", "\u{2010}", "\u{2061}", "\u{fefe}", "\u{ff00}")}b"
  expect case_of("offer: {name}|term a: 1 day").offers[0].name == name
  expect case_of("offer: a\u{200a}b|term a: 1 day").offers[0].name == "a b"
  expect case_of("offer: a\u{200e}b|term a: 1 day") fails Problem { line: some(2), .. }
}

test "dates of custody count from the first day through the last, and neither is guessed" (
  days: u8,
  gap: u8,
) {
  last = phrases.date("2027-02-28") - gap
  (from, to) = (terms.date_of(last - days), terms.date_of(last))
  head = sim.one_of(["served", "disputed"]) + sim.one_of(["", " since", " until", " on"])
  offer = "offer: A|term a: 1 year"
  expect case_of("{head}: {from} to {to}|{offer}").offers[0].rules.most_days_served()
    == Int(days) + 1

  for part in ["{from}", "{from} to", "to {to}", "{from} {to}", "{from} or {to}", "{from} to now"] {
    expect case_of("{head}: {part}|{offer}") fails Problem { line: some(2), .. }
    expect case_of("{offer}|{head}: {part}") fails Problem { line: some(4), .. }
  }
}

// A name that holds these words, among others and with any capitals.
fn any_name_with(words: Str) -> Text {
  var name = "{sim.one_of(["", "jail ", "(", "no", "14:67 "])}"
  for letter in words.char_list().map(char => "{char}") {
    name += sim.one_of([letter, letter.upper_ascii()])
  }

  name + sim.one_of(["", " credit", "s", ", 2026)"])
}

// Gives 60 days, or perhaps none.
fn any_line_of(kind: Str, name: Str) -> Text {
  body = if kind == "program" {
    "wait 0 days, takes 1 day, earns 0 or 60 days"
  } else {
    sim.one_of(["60 days", "0 or 60 days", "0 to 60 by 30 days", "2026-12-31 to 2027-02-28"])
  }

  "{sim.one_of([kind, kind.upper_ascii()])} {name}: {body}"
}

test "no line that's named for good time cuts a minimum, and other days in custody count" (
  _seed: u32,
) {
  is_good_time = Sim.below(2) == 0
  words = if is_good_time {
    sim.one_of(["good time", "good-time", "good \t time", "good\u{a0}time", "go\u{ad}od-time"])
  } else {
    sim.one_of(["jail credit", "good", "time", "goodtime", "good - time", "time good"])
  }

  kind = sim.one_of(["served", "disputed", "program"])
  at = Sim.below(3)
  var lines: List<Text> = ["offer: Good time", "term Good time: 300 days, minimum 100%"]
  lines.insert(at, any_line_of(kind, any_name_with(words)))
  trace(lines)

  is_custody = kind != "program"
  case = case_of(lines.join("|")) catch problem {
    expect is_good_time and is_custody
    expect problem.line == at + 2 and problem.message.contains("days in custody")
    return
  }

  earliest = offers.plain_releases(case.offers[0]).min()
  expect earliest == if is_custody and not is_good_time { 239 } else { 299 }
}

// Those in one row are the same name. Only time served may go without one.
const spellings: List<List<Text>> = [
  ["GED", "ged", " Ged "],
  ["GED 2", "ged\t2"],
  ["École", "ÉCOLE"],
  ["école"],
  ["", " "],
]

// `name` is a row of `spellings`.
type Entered { line: Int, kind: Text, name: Size, has_dates: Bool }

fn Entered.any(line: Int) -> Entered {
  kind = sim.one_of(["served", "disputed", "program", "loss"])
  is_time = kind is "served" | "disputed"
  name = Sim.below(spellings.size - Int(not is_time))
  Entered { line, kind, name, has_dates: is_time and Sim.below(3) > 0 }
}

// Each line is worth one day, and no dates overlap.
fn Entered.typed(self) -> Text {
  date = terms.date_of(@line)
  body = match @kind {
    "program" => "wait {@line} days, takes 1 day, earns 1 day"
    "loss" => "1 day, on day {@line}"
    else => if @has_dates { "{date} to {date}" } else { "1 day" }
  }

  "{sim.one_of([@kind, @kind.upper_ascii()])} {sim.one_of(spellings[@name])}: {body}"
}

fn Entered.repeats(self, other: Entered) -> Bool {
  @kind == other.kind and @name == other.name and not (@has_dates and other.has_dates)
}

// Adds some lines to a file. Returns them, after the `shared` ones that apply too.
fn enter_any(edit lines: List<Text>, shared: [Entered]) -> List<Entered> {
  var applying = copy shared
  for _ in 0..Sim.below(4) {
    if Sim.below(4) == 0 { lines.push(sim.one_of(["", "# A note."])) }
    entered = Entered.any(lines.size + 1)
    lines.push(entered.typed())
    applying.push(entered)
  }

  applying
}

// The number of the first line that repeats another, and that one's.
fn first_repeat(applying: [Entered]) -> (Int, Int)? {
  for at, later in applying {
    if applying[..at].first_where(one => later.repeats(one)) is some(earlier) {
      return (later.line, earlier.line)
    }
  }

  none
}

test "each line counts once toward its offers, or else its first repeat is refused" (_seed: u32) {
  for _ in 0..20 {
    var lines: List<Text> = ["sentencing: 2027-03-01"], by_offer = List<List<Entered>>()
    shared = enter_any(edit lines, [])
    for number in 0..=Sim.below(3) {
      lines.append(["offer: {number}", "term GED: 1 year", "then GED: 1 year"])
      by_offer.push(enter_any(edit lines, shared))
    }

    text = lines.join("\n")
    trace(text)
    repeat = by_offer.filter_map(applying => first_repeat(applying)).first()
    case = parse(text) catch problem {
      (later, earlier) = repeat else panic("a case with no repeat was refused")
      expect problem.line == later and problem.message.contains("already on line {earlier}:")
      continue
    }

    expect repeat is none
    for at, offer in case.offers {
      rules = offer.rules
      expect rules.most_days_served() + rules.programs.size + rules.most_lost() == by_offer[at].size
    }
  }
}

test "each offer has the good time that it was given, or else the first with none is named" {
  rates: List<Int?> = List.filled_by(each(1..=4), _ => each(none, some(0), some(10)))
  var lines = ""
  for at, rate in rates {
    lines += "offer: Plea {at}|term a: 1 year|"
    if rate is some(days) { lines += "good time: {days} days per 30|" }
  }

  is_mixed = rates.has(none) and rates.any(rate => rate is not none)
  case = case_of(lines) catch problem {
    expect is_mixed
    for at in 0..rates.size {
      expect problem.message.contains("Plea {at}") == (rates.find(none) == at)
    }

    return
  }

  expect not is_mixed
  for at, offer in case.offers {
    expect offer.rules.good_time.map(rule => Int(offer.rules.most(rule.days))) == rates[at]
  }
}

test "each offer has its own answer on adding up, or else the first that needs one is named" {
  typed: List<(Bool, Str)> =
    List.filled_by(each(1..=3), _ => (each(false, true), each("", "no", "yes", "unsure")))
  var lines = ""
  for at, (has_then, answer) in typed {
    lines += "offer: Plea {at}|term a: 1 year|{if has_then { "then" } else { "with" }} b: 1 year|"
    if answer != "" { lines += "consecutive terms are added up: {answer}|" }
  }

  lacking = if typed.any(one => one.1 != "") { typed.find((true, "")) } else { none }
  case = case_of(lines) catch problem {
    expect lacking is not none
    for at in 0..typed.size {
      expect problem.message.contains("Plea {at}") == (lacking == at)
    }

    return
  }

  expect lacking is none
  may_carry = typed.any(((has_then, answer)) => has_then and answer != "yes")
  for at, (has_then, answer) in typed {
    rules = case.offers[at].rules
    expect rules.assumptions[offers.credit_carries_over].is_certain() == not may_carry
    expected: List<Bool> = match answer {
      "unsure" if has_then => [false, true]
      else => [has_then and answer == "yes"]
    }

    expect rules.adding_up_choices() == expected
  }
}

test "a file that's incomplete is refused" {
  expect parse("") fails Problem { line: none, .. }
  expect parse("offer: A") fails Problem { line: some(1), .. }
  expect case_of("served: 1 day") fails Problem { line: none, .. }
  expect case_of("offer: A|offer: B|term a: 1 day") fails Problem { line: none, .. }
}

fn wide_ranges(count: Size) -> Text {
  List.filled_by(count, number => "disputed {number}: 1 to 500 days").join("|")
}

test "the limit on combinations covers all the offers together" {
  two_offers = "offer: A|term a: 1 day|offer: B|term a: 1 day"
  two = "{wide_ranges(3)}|{two_offers}"
  expect case_of(two).offers.sum(offer => offer.rules.combinations()) == max_walks
  expect case_of("{two}|offer: C|term a: 1 day") fails Problem { line: none, .. }
  expect case_of("{wide_ranges(12)}|{two_offers}") fails Problem { line: none, .. }
}

test "both answers on adding up count toward that limit" {
  lines = "{wide_ranges(3)}|leftover credit carries over: no|consecutive terms are added up: unsure"
    + "|offer: A|term a: 1 day|then b: 1 day"
  expect case_of(lines).offers[0].rules.combinations() == max_walks
  expect case_of("{lines}|offer: B|term a: 1 day") fails Problem { line: none, .. }
}
