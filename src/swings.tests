import sim

test "a swing is the widest gap between two combinations that differ in nothing else" (_seed: u32) {
  var rules = Rules {}
  for _ in 0..2 {
    _ = rules.assume("a", :days, List.filled_by(1 + Sim.below(3), n => n))
  }

  releases = List.filled_by(rules.combinations(), _ => Delay(Sim.below(50)))

  var widest = Map<AssumptionId, Int>()
  for i, one in releases {
    for j, other in releases {
      var differing = List<AssumptionId>()
      for id, value in rules.values_at(i) {
        if value != rules.values_at(j)[id] { differing.push(id) }
      }

      if differing is [id] { widest[id] = max(widest.get(id) else 0, Int(one) - other) }
    }
  }

  swings = ranked(rules, releases)
  expect Map.of(swings, swing => (swing.id, swing.days)) == widest
  expect swings.map(swing => -swing.days).is_sorted()
}
