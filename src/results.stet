// All that the report says about a case, and the plain way to find it.
import ./cases { Case }
import ./compare { Comparison, Pairing, Side }
import ./findings { Found, Range }
import ./offers { Offer }
import ./swings { Swing }
import ./terms { Count }

pub data Summary { range: Range, swings: List<Swing> }

// There's a summary for each offer, and a comparison for each of `Case.pairs`.
pub data Results { summaries: List<Summary>, comparisons: List<Comparison> }

pub spec fn values_of(found: Found, offer: Offer) -> List<Count> {
  offer.rules.values_at(found.combination)
}

// The combination is one that was entered, and this is its release by the rulebook.
pub spec fn is_real(found: Found, offer: Offer) -> Bool {
  offer.rules.values_at(found.combination) returns _
    and offer.rules.allows(values_of(found, offer))
    and offer.delay(values_of(found, offer)) == found.delay
}

// Both dates are real, and no choice of the entered values gives one outside them.
pub spec fn is_range_of(range: Range, offer: Offer) -> Bool {
  is_real(range.earliest, offer) and is_real(range.latest, offer) and takes_in(range, offer)
}

pub spec fn takes_in(range: Range, offer: Offer) -> Bool {
  every values: List<Count> {
    if offer.rules.allows(values) {
      range.earliest.delay <= offer.delay(values) <= range.latest.delay
    }
  }
}

// Both choices were entered, and they give the first `shared` assumptions the same values.
pub spec fn are_paired(
  one: [Count],
  other: [Count],
  first: Offer,
  second: Offer,
  shared: Size,
) -> Bool {
  first.rules.allows(one)
    and second.rules.allows(other)
    and offers.agree_on_shared(one, other, shared)
}

// Under every tested assumption, `first` ends at least `days` before `second`.
pub spec fn always_leads(first: Offer, second: Offer, shared: Size, days: Int) -> Bool {
  every one: List<Count> {
    every other: List<Count> {
      if are_paired(one, other, first, second, shared) {
        first.delay(one) + days <= second.delay(other)
      }
    }
  }
}

pub spec fn is_real_pairing(pairing: Pairing, first: Offer, second: Offer, shared: Size) -> Bool {
  is_real(pairing.first, first)
    and is_real(pairing.second, second)
    and offers.agree_on_shared(
      values_of(pairing.first, first),
      values_of(pairing.second, second),
      shared,
    )
}

pub spec fn gap(pairing: Pairing) -> Int { pairing.second.delay - pairing.first.delay }

// The two pairings are real, no other gives a wider gap, and the verdict follows from their gaps.
pub spec fn is_comparison_of(
  comparison: Comparison,
  first: Offer,
  second: Offer,
  shared: Size,
) -> Bool {
  (least, most) = (gap(comparison.best_for_second), gap(comparison.best_for_first))
  is_real_pairing(comparison.best_for_first, first, second, shared)
    and is_real_pairing(comparison.best_for_second, first, second, shared)
    and always_leads(first, second, shared, least)
    and always_leads(second, first, shared, -most)
    and comparison.verdict.follows_from(least, most)
}

// States a rule: an offer is called shorter exactly when it's shorter under every tested
// assumption.
pub proof fn shorter_means_always(
  comparison: Comparison,
  first: Offer,
  second: Offer,
  shared: Size,
) {
  require is_comparison_of(comparison, first, second, shared)
  claim (comparison.verdict is :first_is_shorter) == always_leads(first, second, shared, 1)
  claim (comparison.verdict is :second_is_shorter) == always_leads(second, first, shared, 1)
}

// Walks every combination plainly, and keeps every release. survey.stet has to give the same.
pub fn plain(case: Case) -> Results {
  require case.can_be_walked()

  all = case.offers.map(offer => offers.plain_releases(offer))
  sides = List.filled_by(all.size, at => Side {
    releases: all[at],
    block_size: case.offers[at].rules.combinations(case.shared),
  })

  Results {
    summaries: List.filled_by(all.size, at => Summary {
      range: findings.range(all[at], 0, all[at].size),
      swings: swings.ranked(case.offers[at].rules, all[at]),
    }),
    comparisons: case.pairs().map(((first, second)) => {
      compare.compare(sides[first], sides[second], all[first].size / sides[first].block_size)
    }),
  }
}
