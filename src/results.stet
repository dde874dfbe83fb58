// All that the report says about a case, and the plain way to find it.
import ./case_file { Case }
import ./compare { Comparison, Side }
import ./findings { Found, Range }
import ./offers { Offer }
import ./swings { Swing }
import ./terms { Count }

pub data Summary { range: Range, swings: List<Swing> }

// There's a summary for each offer, and a comparison for each of `Case.pairs`.
pub data Results { summaries: List<Summary>, comparisons: List<Comparison> }

spec fn values_of(found: Found, offer: Offer) -> List<Count> {
  offer.rules.values_at(found.combination)
}

// The combination is one that was entered, and this is its release by the rulebook.
pub spec fn is_real(found: Found, offer: Offer) -> Bool {
  offer.rules.values_at(found.combination) returns _
    and offer.rules.allows(values_of(found, offer))
    and offer.delay(values_of(found, offer)) == found.delay
}

// Both dates are real, and no choice of the entered values gives one outside them.
pub spec fn is_range_of(range: Range, offer: Offer) -> Bool {
  is_real(range.earliest, offer) and is_real(range.latest, offer) and every values: List<Count> {
    if offer.rules.allows(values) {
      range.earliest.delay <= offer.delay(values) <= range.latest.delay
    }
  }
}

// Walks every combination plainly, and keeps every release. survey.stet has to give the same.
pub fn plain(case: Case) -> Results {
  require case.can_be_walked()

  all = case.offers.map(offer => offers.plain_releases(offer))
  sides = List.filled_by(all.size, at => Side {
    releases: all[at],
    block_size: case.offers[at].rules.combinations(case.shared),
  })

  Results {
    summaries: List.filled_by(all.size, at => Summary {
      range: findings.range(all[at], 0, all[at].size),
      swings: swings.ranked(case.offers[at].rules, all[at]),
    }),
    comparisons: case.pairs().map(((first, second)) => {
      compare.compare(sides[first], sides[second], all[first].size / sides[first].block_size)
    }),
  }
}
