import ./case_file
import ./model
import ./terms { Group, Length, Term }

fn hundred_days(take rules: Rules) -> Offer {
  term = Term { name: "term", length: Length { days: 100 } }
  Offer {
    name: "A",
    sentencing: 500,
    sequences: [Sequence { groups: [Group { terms: [term] }] }],
    rules,
  }
}

test "every combination comes up exactly once" {
  var rules = Rules {}
  _ = rules.assume("a", :days, [5, 6, 7])
  _ = rules.assume("b", :days, [9])
  _ = rules.assume("c", :days, [1, 2, 3, 4, 8])
  expect rules.combinations() == 60
  expect rules.combinations(3) == 5
  expect Set.of(List.filled_by(60, n => rules.values_at(n))).size == 60
  expect rules.values_at(0) == [0, 0, 5, 9, 1]
  expect rules.values_at(6) == [0, 0, 6, 9, 2]
  expect rules.values_at(59) == [1, 1, 7, 9, 8]
}

test "programs and losses are dated from sentencing" {
  var rules = Rules {}
  ten = rules.assume("ten", :days, [10])
  one = rules.assume("one", :days, [1])
  rules.programs.push(ProgramRule { name: "class", wait: ten, length: one, credit: ten })
  rules.losses.push(LossRule { name: "write-up", day: one, credit: ten })
  scenario = hundred_days(rules).scenario(0)
  expect scenario.programs == [Program { name: "class", first_day: 510, last_day: 510, credit: 10 }]
  expect scenario.losses == [Loss { name: "write-up", day: 500, credit: 10 }]
}

test "each combination has its own release" {
  var rules = Rules {}
  rules.assumptions[served_time_earns].values = [0]
  rules.assumptions[credit_carries_over].values = [0]
  certain = rules.assume("served", :days, [10])
  disputed = rules.assume("disputed", :days, [0, 5, 200])
  rules.served = [certain, disputed]
  expect plain_releases(hundred_days(rules)) == [89, 84, 0]
}

fn expect_dates_of(made_up: model.Case) {
  trace(made_up.text)
  offer = case_file.parse(made_up.text).offers[0]
  dates = plain_releases(offer).map(delay => "{terms.date_of(offer.sentencing + delay)}")
  expect dates == made_up.release_dates()
}

test "dates match a model with its own calendar" (_seed: u32) { expect_dates_of(model.any_case()) }

test "so do they when a line says whether terms are added up" (_seed: u32) {
  set_time_limit(120s)
  expect_dates_of(model.any_case_with_adding_up())
}

test "so do they when weekend releases move to Friday" (_seed: u32) {
  set_time_limit(120s)
  expect_dates_of(model.any_case_with_weekends())
}
