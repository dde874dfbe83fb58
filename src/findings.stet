// What the releases under all of an offer's combinations show.
import ./offers { Delay }

// A release, and the first combination that gives it.
pub data Found { combination: Size, delay: Delay }
pub data Range { earliest: Found, latest: Found }

// The range of the combinations in `first..end`.
pub fn range(releases: [Delay], first: Size, end: Size) -> Range {
  require first < end <= releases.size

  // Both dates were really found, and no date lies outside them.
  claim first <= result.earliest.combination < end and first <= result.latest.combination < end
  claim releases[result.earliest.combination] == result.earliest.delay
  claim releases[result.latest.combination] == result.latest.delay
  claim every i in first..end { result.earliest.delay <= releases[i] <= result.latest.delay }

  var earliest = Found { combination: first, delay: releases[first] }, latest = earliest
  for combination in first..end {
    delay = releases[combination]
    if delay < earliest.delay { earliest = Found { combination, delay } }
    if delay > latest.delay { latest = Found { combination, delay } }
  }

  Range { earliest, latest }
}

// The range that takes in both. As above, a tie goes to the first combination.
pub fn Range.widened(self, other: Range) -> Range {
  (low, high) = (other.earliest, other.latest)
  is_earlier = (low.delay, low.combination) < (@earliest.delay, @earliest.combination)
  is_later = (high.delay, @latest.combination) > (@latest.delay, high.combination)
  Range {
    earliest: if is_earlier { low } else { @earliest },
    latest: if is_later { high } else { @latest },
  }
}

test "a tie goes to the first combination" {
  expect range([0, 7, 3, 9, 3, 9, 10], 1, 6) == Range {
    earliest: Found { combination: 2, delay: 3 },
    latest: Found { combination: 3, delay: 9 },
  }
}
