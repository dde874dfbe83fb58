// The limits that an offer's ranges put on every combination.
part of offers

pub spec fn Rules.highest(self, id: AssumptionId) -> Count {
  opaque

  claim every value: Count {
    if @has_value(id, value) { value <= result }
  }

  claim id >= @assumptions.size or @has_value(id, result)

  if id < @assumptions.size { @assumptions[id].values.max() else 0 } else { 0 }
}

pub spec fn Rules.lowest(self, id: AssumptionId) -> Count {
  opaque

  claim every value: Count {
    if @has_value(id, value) { result <= value }
  }

  claim id >= @assumptions.size or @has_value(id, result)

  if id < @assumptions.size { @assumptions[id].values.min() else 0 } else { 0 }
}
