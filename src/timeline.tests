import ./case_file
import ./model
import ./shorthand { offer_of }

test "every sentence ends inside its window" (_seed: u32) {
  made_up = model.any_case()
  trace(made_up.text)
  offer = case_file.parse(made_up.text).offers[0]
  timeline = Timeline.of(offer)
  for combination in 0..offer.rules.combinations() {
    for number, sequence in offer.sequences {
      for at, stretch in sequence.serve(offer.scenario(combination)) {
        stage = timeline.sequences[number][at]
        expect stage.bounds[stretch.start() - stage.starts.first] == stretch.bounds
        expect stage.ends.first <= stretch.end() <= stage.ends.last
      }
    }
  }
}

// Each checkpoint, in days after sentencing.
fn checkpoints_of(lines: Str) -> List<(Int, Int)> {
  offer = offer_of(lines, sentencing: "1970-01-01")
  Timeline.of(offer).checkpoints(offer).map(window => (window.first, window.last))
}

test "a window runs from the best case to the worst" {
  expect checkpoints_of("term a: 120 days|good time: 1 or 3 days per 3") == [(60, 90)]
  expect checkpoints_of("term a: 90 days, minimum 100%|good time: 1 day per 3") == [(90, 90)]
  expect checkpoints_of("term a: 50 days|then b: 20 days|served: 0 or 5 days")
    == [(45, 50), (65, 70)]
}

test "a loss is a checkpoint only while there may be too little to lose" {
  expect checkpoints_of("term a: 100 days|good time: 1 day per 1|loss l: 10 days, on day 9 to 11")
    == [(50, 55), (9, 9)]
}
