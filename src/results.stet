// All that the report says about a case, and the plain way to find it.
import ./case_file { Case }
import ./compare { Comparison, Side }
import ./findings { Range }
import ./offers
import ./swings { Swing }

pub data Summary { range: Range, swings: List<Swing> }

// There's a summary for each offer, and a comparison for each of `Case.pairs`.
pub data Results { summaries: List<Summary>, comparisons: List<Comparison> }

// Walks every combination plainly, and keeps every release. survey.stet has to give the same.
pub fn plain(case: Case) -> Results {
  require case.can_be_walked()

  all = case.offers.map(offer => offers.plain_releases(offer))
  sides = List.filled_by(all.size, at => Side {
    releases: all[at],
    block_size: case.offers[at].rules.combinations(case.shared),
  })

  Results {
    summaries: List.filled_by(all.size, at => Summary {
      range: findings.range(all[at], 0, all[at].size),
      swings: swings.ranked(case.offers[at].rules, all[at]),
    }),
    comparisons: case.pairs().map(((first, second)) => {
      compare.compare(sides[first], sides[second], all[first].size / sides[first].block_size)
    }),
  }
}
