// Which assumptions matter most.
import parallel
import ./offers { AssumptionId, Delay, Rules }

// The most that the release moves when one assumption changes and all the others stay as they are.
// It's the worst case over those others, since a program's wait may only matter if it earns credit.
pub data Swing { id: AssumptionId, days: Int }

// The assumption has `count` values, and holds each for `run` combinations in a row.
fn widest_swing(releases: [Delay], count: Size, run: Size) -> Int {
  var widest = 0
  for cycle in releases.chunks(count * run) {
    for others in 0..run {
      var earliest = cycle[others], latest = earliest
      for position in 1..count {
        delay = cycle[position * run + others]
        earliest = min(earliest, delay)
        latest = max(latest, delay)
      }

      widest = max(widest, Int(latest) - earliest)
    }
  }

  widest
}

// A swing for each uncertain assumption, widest first.
pub fn ranked(rules: Rules, releases: [Delay]) -> List<Swing> {
  var uncertain = List<AssumptionId>()
  for id, assumption in rules.assumptions {
    if not assumption.is_certain() { uncertain.push(id) }
  }

  swings = parallel.map(uncertain, id => Swing {
    id,
    days: widest_swing(releases, rules.assumptions[id].values.size, rules.combinations(id + 1)),
  })

  swings.sorted_by(swing => -swing.days)
}
