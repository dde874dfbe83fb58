// Draws case files of every shape, each small enough for the plain version to walk.
import sim

// A `wide` case may have long ranges, good time by the year, and terms of no length. A `dense` one
// has few values, short periods and terms of about a month, so that most of its lines move the
// date.
type Style = wide | dense

// Numbers of days are drawn up to about `scale`, so that terms, programs and losses meet. The
// combinations may still multiply by `room`. Rules are numbered, so that their names differ.
type Budget { style: Style, scale: Int, room: Int, rule_count: Int = 0 }

fn up_to(most: Int) -> Int { Sim.below(most + 1) }

fn Budget.values(edit self, low: Int, high: Int) -> Text {
  wanted = match @style {
    :wide => sim.one_of([1, 1, 2, 3, 6, 17, 70])
    :dense => sim.one_of([1, 1, 2, 3])
  }

  count = min(wanted, @room)
  @room /= count
  if count <= 3 and Sim.below(8) > 0 {
    return List.filled_by(count, _ => "{low + up_to(high)}").join(" or ")
  }

  first = low + up_to(high / 2)
  step = sim.one_of([1, 1 + high / count])
  by = if step == 1 { sim.one_of(["", " by 1"]) } else { " by {step}" }
  "{first} to {first + (count - 1) * step}{by}"
}

fn Budget.credit(edit self) -> Text {
  may_be_none = @room > 1 and Sim.below(2) == 0
  if may_be_none { @room /= 2 }
  "{if may_be_none { "0 or " } else { "" }}{@values(0, @scale / sim.one_of([1, 4, 16]))} days"
}

fn Budget.rule(edit self) -> Text {
  @rule_count += 1
  number = @rule_count
  match Sim.below(6) {
    0 if @room > 1 => {
      @room /= 2  // It's tested as all or none.
      "disputed {number} s: {up_to(@scale / 2)} days\n"
    }
    0 | 1 => "served {number} s: {@values(0, @scale / 2)} days\n"
    2 | 3 => "program {number} p: wait {@values(0, @scale)} days, "
      + "takes {@values(1, @scale / 8)} days, earns {@credit()}\n"
    else => "loss {number} l: {@credit()}, on day {@values(1, @scale)}\n"
  }
}

fn Budget.rate(edit self) -> Text {
  per = if @style is :wide { sim.one_of([1, 3, 7, 30, 365]) } else { 1 + Sim.below(9) }
  days = @values(0, if @style is :wide { sim.one_of([per / 3, per + 1]) } else { 6 })
  "good time: {days} days per {per}{sim.one_of(["", ", in blocks"])}\n"
}

fn adding_up() -> Text {
  "consecutive terms are added up: {sim.one_of(["yes", "no", "unsure", "unsure"])}\n"
}

// The rate and the line on adding up may come before or after any of the others. The rate may be
// that nothing is earned.
fn Budget.rules(edit self, has_rate: Bool, has_adding_up: Bool) -> Text {
  var lines = List<Text>()
  if has_rate {
    lines.push(if Sim.below(8) > 0 { @rate() } else { "good time: 0 days per 30\n" })
  }

  for _ in 0..up_to(3) { lines.insert(up_to(lines.size), @rule()) }
  if has_adding_up { lines.insert(up_to(lines.size), adding_up()) }
  lines.join("")
}

// The keywords of an offer's terms. As in any case that's accepted, each `term` that has a `then`
// is listed before those that have none.
pub fn term_keywords(most: Int) -> List<Text> {
  var sequences: List<List<Text>> = [["term"]]
  for _ in 0..Sim.below(most) {
    keyword = sim.one_of(["term", "with", "then", "then"])
    if keyword == "term" { sequences.push([]) }
    sequences[sequences.size - 1].push(keyword)
  }

  sequences.sorted_by(keywords => not keywords.has("then")).flatten()
}

fn term_of_length(keyword: Str, months: Int, days: Int) -> Text {
  minimum = sim.one_of([
    "0%",
    "100%",
    "{up_to(100)}%",
    "{up_to(months)} months",
    "{up_to(months * 28 + days)} days",
  ])
  "{keyword} t: {months} months {days} days, minimum {minimum}\n"
}

fn Budget.term(self, keyword: Str) -> Text {
  (months, days) = match @style {
    :wide =>
      (sim.one_of([0, up_to(@scale / 30), @scale / 360 * 12]), sim.one_of([0, up_to(@scale)]))
    :dense => sim.one_of([(1, 0), (0, up_to(@scale))])
  }

  term_of_length(keyword, months, days)
}

// It leans toward the ends of months, and toward February in years with and without a leap day.
fn sentencing() -> Text {
  year = sim.one_of([1900, 1969, 2000, 2027, 2028, 2100])
  sim.one_of([
    "{year}-{sim.one_of(["01-29", "01-31", "02-28", "03-01", "03-31"])}",
    "{year - 1}-{sim.one_of(["08-31", "11-30", "12-31"])}",
    "{year}-{(1 + Sim.below(12)).zero_pad(2)}-{(1 + Sim.below(28)).zero_pad(2)}",
    "2028-02-29",
  ])
}

// Where a case gives its good time, or says whether terms are added up.
type Where = above_offers | under_each | nowhere

fn any_rates() -> Where {
  sim.one_of([Where.above_offers, :above_offers, :under_each, :under_each, :under_each, :nowhere])
}

fn any_adding_up() -> Where { sim.one_of(Where.all) }

fn any_weekends() -> Text {
  line = "weekend release moves to Friday"
  sim.one_of(["", "{line}: no\n", "{line}: yes\n", "{line}: yes\n"])
}

// All that follows the two questions. Each offer's own lines may multiply the combinations by
// `own_room`, and by any room that the lines above the offers left.
fn rules_and_offers(take common: Budget, own_room: Int) -> Text {
  (rates, adding) = (any_rates(), any_adding_up())
  var text = any_weekends() + common.rules(rates is :above_offers, adding is :above_offers)
  for number in 0..sim.one_of([1, 2, 2, 3]) {
    var own = Budget { ..common, room: own_room * common.room }
    text += "offer: {number}\n{own.rules(rates is :under_each, adding is :under_each)}"
    for keyword in term_keywords(most: 4) { text += own.term(keyword) }
  }

  text
}

pub fn any_case() -> Text {
  (scale, room) = sim.one_of([(12, 1200), (40, 400), (130, 150), (400, 70), (1500, 18)])
  var text = "sentencing: {sentencing()}\n"
  for question in ["time served earns good time", "leftover credit carries over"] {
    text += "{question}: {sim.one_of(["yes", "no", "unsure"])}\n"
  }

  shared_room = sim.one_of([1, room.isqrt(), room])
  text + rules_and_offers(Budget { style: :wide, scale, room: shared_room }, room / shared_room)
}

// It leaves out the two questions, so that each is tested both ways if it could matter.
pub fn any_dense_case() -> Text {
  "sentencing: 2027-03-01\n" + rules_and_offers(Budget { style: :dense, scale: 50, room: 100 }, 50)
}

// Two offers, A and B, that are so close that any verdict can come up. They have few enough
// combinations for each of one's to be tried against each of the other's.
pub fn any_close_offers() -> Text {
  var common = Budget { style: :dense, scale: 40, room: 9 }
  var text = "sentencing: 2027-03-01\ngood time: 0 or 1 days per 4\n{common.rules(false, false)}"
  for name in ["A", "B"] {
    var own = Budget { ..common, room: 3 * common.room }
    text += "offer: {name}\n{if Sim.below(5) > 0 { own.rule() } else { "" }}"
    text += term_of_length("term", 0, 20 + up_to(14))
    text += sim.one_of(["", term_of_length("then", 0, 5)])
  }

  text
}
