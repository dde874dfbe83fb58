// Cuts a line of a case file into its parts, and tells what kind it is. Each line comes with one
// plain space between its words.
import ./phrases { expected, mistake }
import ./terms { Day }

// The yes-or-no rules.
pub table Question    | heading: Str                      | covers_every_offer: Bool {
  served_time_earns   | "time served earns good time"     | true
  credit_carries_over | "leftover credit carries over"    | true
  moves_to_friday     | "weekend release moves to friday" | true
  adding_up           | "consecutive terms are added up"  | false
}

// The words that a name can follow. Terms may share a name, since two counts often do.
pub table Keyword | word: Str  | needs_name: Bool | may_share_name: Bool {
  served          | "served"   | false            | false
  disputed        | "disputed" | false            | false
  program         | "program"  | true             | false
  loss            | "loss"     | true             | false
  term            | "term"     | true             | true
  with_last       | "with"     | true             | true
  then            | "then"     | true             | true
}

// `head` is the keyword and the name, as they were typed.
pub data Entry { keyword: Keyword, head: Str, name: Str, body: Text }

// A `body` is what follows the colon, in lower case.
pub type Line =
  | offer(name: Str)
  | answer(question: Question, body: Text)
  | good_time(body: Text)
  | entry(Entry)

// What follows the first colon, if this word is all that comes before it.
fn after_label(word: Str, line: Str) -> Str? {
  from line

  (label, rest) = line.cut(':')
  if label.trim().equals_no_case_ascii(word) { rest?.trim() } else { none }
}

pub fn read_first(line: Str) -> Day {
  date = after_label("sentencing", line)
    else fail expected("the sentencing date first, as in \"sentencing: 2027-03-01\"", line)
  phrases.date(date)
}

fn read_entry(head: Str, take body: Text) -> Entry {
  (first_word, rest) = head.cut(' ')
  word = first_word.lower_ascii()
  if word == "sentencing" { fail mistake("the sentencing date is already given") }

  keyword = Keyword.all.first_where(one => one.word == word) else fail expected(
    "served, disputed, good time, program, loss, offer, term, with, then or a yes-or-no rule",
    head,
  )
  name = rest else ""
  if keyword.needs_name and name.is_empty() {
    fail mistake("\"{word}\" needs a name before the colon")
  }

  Entry { keyword, head, name, body }
}

// Reads any line but the first. A name may hold a colon, as a docket number does, so the line's own
// colon is the first one if the name follows it, as an offer's does, and otherwise the last.
pub fn read_later(line: Str) -> Line {
  if after_label("offer", line) is some(name) {
    phrases.check_name(name.lower_ascii())
    return :offer(name)
  }

  (head, some(rest)) = line.cut_last(':') else fail expected("a line with a colon", line)
  heading = head.trim().lower_ascii()
  body = rest.trim().lower_ascii()
  phrases.check_name(heading)
  if Question.all.first_where(one => one.heading == heading) is some(question) {
    return :answer(question, body)
  }

  if heading == "good time" { :good_time(body) } else { :entry(read_entry(head.trim(), body)) }
}
