// What the releases under all of an offer's combinations show.
import ./offers { Delay }

// A release, and the first combination that gives it.
pub data Found { combination: Size, delay: Delay }
pub data Range { earliest: Found, latest: Found }

// The range of the combinations in `first..end`.
pub fn range(releases: [Delay], first: Size, end: Size) -> Range {
  require first < end <= releases.size

  // Both dates were really found, and no date lies outside them.
  claim first <= result.earliest.combination < end and first <= result.latest.combination < end
  claim releases[result.earliest.combination] == result.earliest.delay
  claim releases[result.latest.combination] == result.latest.delay
  claim every i in first..end { result.earliest.delay <= releases[i] <= result.latest.delay }

  var earliest = Found { combination: first, delay: releases[first] }, latest = earliest
  for combination in first..end {
    delay = releases[combination]
    if delay < earliest.delay { earliest = Found { combination, delay } }
    if delay > latest.delay { latest = Found { combination, delay } }
  }

  Range { earliest, latest }
}

// The range that takes in all of these. As above, a tie goes to the first combination.
pub fn widest(ranges: [Range]) -> Range {
  claim any one in ranges { one.earliest == result.earliest }
  claim any one in ranges { one.latest == result.latest }
  claim every one in ranges {
    result.earliest.delay <= one.earliest.delay and one.latest.delay <= result.latest.delay
  }

  low = ranges.min_by(one => (one.earliest.delay, one.earliest.combination))
    else panic("there's a range")
  high =
    ranges.min_by(one => (-one.latest.delay, one.latest.combination)) else panic("there's a range")
  Range { earliest: low.earliest, latest: high.latest }
}

test "a tie goes to the first combination" {
  expect range([0, 7, 3, 9, 3, 9, 10], 1, 6) == Range {
    earliest: Found { combination: 2, delay: 3 },
    latest: Found { combination: 3, delay: 9 },
  }
}
