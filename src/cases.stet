// A case: the offers to compare, with all that was entered about them.
import ./offers { Offer }
import ./terms { Day }

// Every offer's list of assumptions begins with the same `shared` ones, and goes on with its own.
pub data Case { sentencing: Day, shared: Size, offers: List<Offer> }

// Whether it has the shape that `parse` gives every case.
pub fn Case.can_be_walked(self) -> Bool {
  claim if result {
    every offer in @offers { offer.rules.is_sensible() }
  }

  not has_too_many_walks(@offers) and @offers.all(offer => {
    offer.rules.is_well_formed(@shared)
      and offer.can_be_walked()
      and offer.sentencing == @sentencing
      and offer.rules.before(@shared) == @offers[0].rules.before(@shared)
  })
}

// The positions of every two offers.
pub fn Case.pairs(self) -> List<(Size, Size)> {
  claim every (first, second) in result { first < second < @offers.size }
  claim every second in 0..@offers.size {
    every first in 0..second { result.has((first, second)) }
  }

  var pairs = List<(Size, Size)>()
  for first in 0..@offers.size {
    invariant every a in 0..first {
      every b in a + 1..@offers.size { pairs.has((a, b)) }
    }

    for second in first + 1..@offers.size { pairs.push((first, second)) }
  }

  pairs
}

// At worst, a release is kept for each combination, so that the assumptions can be weighed.
pub const max_walks = 250_000_000

pub fn has_too_many_walks(all: [Offer]) -> Bool {
  var total = 0
  for offer in all {
    var count = 1
    for assumption in offer.rules.assumptions {
      count *= assumption.values.size
      if total + count > max_walks { return true }
    }

    total += count
  }

  false
}
