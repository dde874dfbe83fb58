// Walks every offer of a case, and writes up what was found.
import ./case_file { Case }
import ./findings { Found, Range }
import ./lanes
import ./offers { Delay, Offer }
import ./wording

type Walked { offer: Offer, releases: List<Delay>, range: Range }

fn Walked.new(offer: Offer) -> Walked {
  releases = lanes.releases(offer)
  range = findings.range(releases, 0, releases.size)
  Walked { offer, releases, range }
}

fn Walked.date(self, found: Found) -> Text { wording.date(@offer.sentencing + found.delay) }

fn release_dates(case: Case, all: [Walked]) -> Text {
  var rows: List<List<Text>> = [
    ["Offer", "Earliest", "Latest", "Days after sentencing", "Combinations"],
  ]
  for walked in all {
    Range { earliest, latest } = walked.range
    rows.push([
      walked.offer.name,
      walked.date(earliest),
      walked.date(latest),
      "{Int(earliest.delay).with_commas()} to {Int(latest.delay).with_commas()}",
      walked.releases.size.with_commas(),
    ])
  }

  "RELEASE DATES, for sentencing on {wording.date(case.sentencing)}\n\n"
    + wording.columns(rows, [:left, :left, :left, :right, :right])
    + "\n  These follow from the rules as entered, and cover only the values that were tested.\n"
}

pub fn write(case: Case) -> Text {
  all = case.offers.map(offer => Walked(offer))
  release_dates(case, all)
}
