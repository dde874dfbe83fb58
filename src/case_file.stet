// Reads a case file, whose lines README.md describes. lines.stet cuts each one into its parts, and
// draft.stet adds it to an offer. What's checked here is the text, and the offers as a whole.
import unicode
import ./cases { Case, max_walks }
import ./draft { Draft, has_thens_first }
import ./lines
import ./offers { Offer }
import ./phrases { mistake }

// `line` is none for a problem with the file as a whole.
pub data Problem { line: Int?, message: Text }

// `common` has the lines above the first offer, and `drafts` has each offer so far.
type Reader { common: Draft, drafts: List<Draft> = [] }

fn Reader.new(first_line: Str) -> Reader { Reader { common: Draft(lines.read_first(first_line)) } }

fn Reader.add_offer(edit self, name: Str) {
  if name.is_empty() {
    fail mistake("an offer needs a name, as in \"offer: Plea to theft\"")
  }

  if @drafts.any(draft => draft.offer.name == name) {
    fail mistake("there's already an offer with this name")
  }

  @drafts.push(@common.named(name))
}

fn Reader.add_line(edit self, line: Str, line_number: Int) {
  edit draft = if @drafts.is_empty() { @common } else { @drafts[@drafts.size - 1] }
  match lines.read_later(line) {
    :offer(name) => @add_offer(name)
    :answer(question, body) => draft.answer(question, body)
    :good_time(body) => draft.add_good_time(body)
    :entry(entry) => draft.add_entry(entry, line_number)
  }
}

// Testing a question both ways doubles the work, so that's skipped if no offer raises it.
fn settle_idle_questions(edit all: [Offer], shared: Size) {
  can_earn = all.any(offer => has_good_time(offer) and not offer.rules.served.is_empty())
  can_carry = all.any(offer => offer.may_carry_over())
  any_can_add = all.any(offer => offer.has_consecutive_terms())
  for edit offer in all {
    if not can_earn {
      offer.rules.assumptions[offers.served_time_earns].values = [0]
    }

    if not can_carry {
      offer.rules.assumptions[offers.credit_carries_over].values = [0]
    }

    if offer.rules.adding_up is some(id) {
      can_add = if id < shared { any_can_add } else { offer.has_consecutive_terms() }
      if not can_add { offer.rules.assumptions[id].values = [0] }
    }
  }
}

fn has_good_time(offer: Offer) -> Bool { offer.rules.good_time is not none }
fn has_adding_up(offer: Offer) -> Bool { offer.rules.adding_up is not none }

// The first offer that goes without a line that it needs, if another has that line. A line at the
// foot of the file is under the last offer alone, though it may have been meant for them all.
fn left_out(all: [Offer], has_line: fn(Offer) -> Bool, needs_it: fn(Offer) -> Bool) -> read Offer? {
  if not all.any(has_line) { return none }
  all.first_where(offer => needs_it(offer) and not has_line(offer))
}

fn Reader.finish(self) -> Case {
  shared = @common.offer.rules.assumptions.size
  var all = @drafts.map(draft => draft.offer)
  if all.is_empty() { fail mistake("there's no \"offer:\" line") }
  if all.first_where(offer => offer.sequences.is_empty()) is some(offer) {
    fail mistake("the offer \"{offer.name}\" has no terms")
  }

  settle_idle_questions(edit all, shared)
  if left_out(all, has_good_time, needs_it: _ => true) is some(without) {
    fail mistake(
      "the offer \"{without.name}\" has no good time, but another has: put the \"good time\" line "
        + "above the offers, or write \"good time: 0 days per 30\" under this offer"
    )
  }

  if left_out(all, has_adding_up, needs_it: offer => offer.has_consecutive_terms())
      is some(without) {
    fail mistake(
      "the offer \"{without.name}\" doesn't say whether its terms are added up, but another does: put "
        + "the \"consecutive terms are added up\" line above the offers, or under this offer too"
    )
  }

  if cases.has_too_many_walks(all) {
    fail mistake(
      "there are more than {max_walks.with_commas()} combinations: "
        + "take wide ranges in steps, as in \"0 to 360 by 30 days\""
    )
  }

  Case { sentencing: @common.offer.sentencing, shared, offers: all }
}

// Pasted text can hold these: the zero-width space, non-joiner and joiner, the word joiner, the
// byte-order mark and the soft hyphen.
fn is_invisible(char: Char) -> Bool {
  char is '\u{200b}' | '\u{200c}' | '\u{200d}' | '\u{2060}' | '\u{feff}' | '\u{ad}'
}

fn without_invisibles(text: Str) -> Text {
  var visible = ""
  for char in text.chars {
    if not is_invisible(char) { visible.push_char(char) }
  }

  visible
}

pub fn parse(text: Str) -> Case {
  // No offer that lacks a rate of good time is compared with one that has a rate.
  claim if succeeds {
    every one in result.offers {
      every other in result.offers {
        (one.rules.good_time is none) == (other.rules.good_time is none)
      }
    }
  }

  // If any offer is told whether its terms are added up, so is each that has consecutive terms.
  claim if succeeds and result.offers.any(offer => offer.rules.adding_up is not none) {
    every offer in result.offers { offer.is_concurrent() or offer.rules.adding_up is not none }
  }

  // No `then` comes below a `term` line that it doesn't follow, unless that has a `then` too.
  claim if succeeds {
    every offer in result.offers { has_thens_first(offer.sequences) }
  }

  var reader: Reader? = none
  for index, typed in without_invisibles(text).lines() {
    // This covers comments too, since an editor may show such a character as the end of a line.
    if typed.trim().chars.any(char => char != '\t' and char.is_unsafe_to_print()) {
      fail Problem { line: index + 1, message: "the line has a control character in it" }
    }

    line = unicode.words(typed).join(" ")
    if line.is_empty() or line.starts_with("#") { continue }

    {
      if edit reader is some(started) {
        started.add_line(line, index + 1)
      } else {
        reader = Reader(line)
      }
    } catch e {
      fail Problem { line: index + 1, message: e.message }
    }
  }

  finished = reader else fail Problem { line: none, message: "there's no \"sentencing:\" line" }
  finished.finish() catch e { fail Problem { line: none, message: e.message } }
}
