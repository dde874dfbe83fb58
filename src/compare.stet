// Whether one offer is shorter than another.
//
// Two offers are compared under the same values for the assumptions that they share, and under
// every pairing of the values that are each one's own. The shared assumptions come first, so an
// offer's releases fall into one block for each combination of those.
import ./findings { Found }
import ./offers { Delay }
import ./slab { Stored }

// A combination of each offer, from the same block.
pub data Pairing { block: Size, first: Found, second: Found }

// How many days sooner the first offer ends.
pub fn Pairing.lead(self) -> Int { Int(@second.delay) - @first.delay }

pub type Verdict =
  | first_is_shorter
  | second_is_shorter
  | first_is_never_longer
  | second_is_never_longer
  | always_the_same
  | depends

pub data Comparison { verdict: Verdict, best_for_first: Pairing, best_for_second: Pairing }

// `least` and `most` are the fewest and the most days by which the first offer ends sooner.
pub spec fn Verdict.follows_from(self, least: Int, most: Int) -> Bool {
  match self {
    :first_is_shorter => least > 0
    :second_is_shorter => most < 0
    :first_is_never_longer => least == 0 and most > 0
    :second_is_never_longer => least < 0 and most == 0
    :always_the_same => least == 0 and most == 0
    :depends => least < 0 and most > 0
  }
}

fn verdict(least_lead: Int, most_lead: Int) -> Verdict {
  match (least_lead.sign(), most_lead.sign()) {
    (1, _) => :first_is_shorter
    (_, -1) => :second_is_shorter
    (0, 0) => :always_the_same
    (0, _) => :first_is_never_longer
    (_, 0) => :second_is_never_longer
    else => :depends
  }
}

// The order in which `compare` would come to a pairing.
fn Pairing.place(self) -> (Size, Size, Size) { (@block, @first.combination, @second.combination) }

// The comparison of two offers over all the pairings that are behind any of these.
pub fn widest(all: [Comparison]) -> Comparison {
  proved require every one in all {
    one.verdict.follows_from(one.best_for_second.lead(), one.best_for_first.lead())
  }

  claim any one in all { one.best_for_first == result.best_for_first }
  claim any one in all { one.best_for_second == result.best_for_second }
  claim every one in all {
    one.best_for_first.lead() <= result.best_for_first.lead()
      and one.best_for_second.lead() >= result.best_for_second.lead()
  }

  claim result.verdict.follows_from(result.best_for_second.lead(), result.best_for_first.lead())

  if all is [only] { return only }
  high = all.min_by(one => (-one.best_for_first.lead(), one.best_for_first.place()))
    else panic("there's a comparison")
  low = all.min_by(one => (one.best_for_second.lead(), one.best_for_second.place()))
    else panic("there's a comparison")
  Comparison {
    verdict: verdict(low.best_for_second.lead(), high.best_for_first.lead()),
    best_for_first: high.best_for_first,
    best_for_second: low.best_for_second,
  }
}

// An offer's releases, with `block_size` of them for each combination of the shared assumptions.
pub data Side { releases: [Delay], block_size: Size }

fn Side.range(self, block: Size) -> findings.Range {
  findings.range(@releases, block * @block_size, (block + 1) * @block_size)
}

spec fn Side.holds(self, block: Int, found: Found) -> Bool {
  block * @block_size <= found.combination < (block + 1) * @block_size
    and @releases.get(found.combination) == found.delay
}

spec fn was_tested(pairing: Pairing, first: Side, second: Side, blocks: Int) -> Bool {
  pairing.block < blocks
    and first.holds(pairing.block, pairing.first)
    and second.holds(pairing.block, pairing.second)
}

// Under every tested assumption, `one` ends at least `days` before `other`.
spec fn always_leads(one: Side, other: Side, blocks: Int, days: Int) -> Bool {
  every block in 0..blocks {
    every i in block * one.block_size..(block + 1) * one.block_size {
      every j in block * other.block_size..(block + 1) * other.block_size {
        one.releases[i] + days <= other.releases[j]
      }
    }
  }
}

pub fn compare(first: Side, second: Side, blocks: Size) -> Comparison {
  require blocks > 0, first.block_size > 0, second.block_size > 0
  require first.releases.size == blocks * first.block_size
  require second.releases.size == blocks * second.block_size

  claim (result.verdict is :first_is_shorter) == always_leads(first, second, blocks, 1)
  claim (result.verdict is :second_is_shorter) == always_leads(second, first, blocks, 1)
  claim if result.verdict is :first_is_never_longer | :always_the_same {
    always_leads(first, second, blocks, 0)
  }

  claim if result.verdict is :second_is_never_longer | :always_the_same {
    always_leads(second, first, blocks, 0)
  }

  // The two pairings are real ones, and no other gives a wider gap.
  claim was_tested(result.best_for_first, first, second, blocks)
  claim was_tested(result.best_for_second, first, second, blocks)
  claim always_leads(first, second, blocks, result.best_for_second.lead())
  claim always_leads(second, first, blocks, -result.best_for_first.lead())

  var (best_for_first, best_for_second) = extremes(first, second, 0)
  for block in 1..blocks {
    (high, low) = extremes(first, second, block)
    if high.lead() > best_for_first.lead() { best_for_first = high }
    if low.lead() < best_for_second.lead() { best_for_second = low }
  }

  Comparison {
    verdict: verdict(best_for_second.lead(), best_for_first.lead()),
    best_for_first,
    best_for_second,
  }
}

// The pairings in a block that are best for the first offer, and best for the second.
fn extremes(first: Side, second: Side, block: Size) -> (Pairing, Pairing) {
  one = first.range(block)
  other = second.range(block)
  (
    Pairing { block, first: one.earliest, second: other.latest },
    Pairing { block, first: one.latest, second: other.earliest },
  )
}

// The earliest and latest release in each of an offer's blocks, which is all that a verdict needs.
pub data Spans<T> { earliest: List<T>, latest: List<T> }

pub spec fn Spans.holds<T: Stored>(self, block: Int, delay: Int) -> Bool {
  0 <= block < min(@earliest.size, @latest.size)
    and @earliest[block].delay() <= delay <= @latest[block].delay()
}

// The most days by which `one` can end before `other` in a block.
pub fn lead<T: Stored>(one: Spans<T>, other: Spans<T>, block: Size) -> Int {
  Int(other.latest[block].delay()) - one.earliest[block].delay()
}

// The same, over all the blocks.
pub simd fn most_lead<T: Stored>(one: Spans<T>, other: Spans<T>) -> Int {
  require one.earliest.size == other.latest.size, one.earliest.size > 0
  claim every block in 0..one.earliest.size { lead(one, other, block) <= result }
  claim any block in 0..one.earliest.size { lead(one, other, block) == result }

  var most = lead(one, other, 0)
  for block in 0..one.earliest.size { most = max(most, lead(one, other, block)) }
  most
}

// The least and the most days by which the first offer ends sooner.
pub data Leads { verdict: Verdict, least: Int, most: Int }

// In every block, even the latest release of `one` is at least `days` before any of `other`.
pub spec fn Spans.always_lead<T: Stored>(self, other: Spans<T>, days: Int) -> Bool {
  every block in 0..@latest.size {
    @latest[block].delay() + days <= other.earliest[block].delay()
  }
}

pub fn leads<T: Stored>(first: Spans<T>, second: Spans<T>) -> Leads {
  require first.earliest.size > 0, first.latest.size == first.earliest.size
  require second.earliest.size == first.earliest.size, second.latest.size == first.earliest.size
  require first.earliest[0].delay() <= first.latest[0].delay()
  require second.earliest[0].delay() <= second.latest[0].delay()

  claim (result.verdict is :first_is_shorter) == first.always_lead(second, 1)
  claim (result.verdict is :second_is_shorter) == second.always_lead(first, 1)
  claim if result.verdict is :first_is_never_longer | :always_the_same {
    first.always_lead(second, 0)
  }

  claim if result.verdict is :second_is_never_longer | :always_the_same {
    second.always_lead(first, 0)
  }

  claim first.always_lead(second, result.least) and second.always_lead(first, -result.most)
  claim result.verdict.follows_from(result.least, result.most)

  least = -most_lead(second, first)
  most = most_lead(first, second)
  Leads { verdict: verdict(least, most), least, most }
}
