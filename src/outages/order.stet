// The order of the ranking.

part of outages

// By severity, then by lost demand, stress, highest loading and position. Of the unsolved, those
// with no plan are worst, and then those that shed the most.
fn sort_worst_first(edit outages: List<Outage>) {
  proved require every outage in outages { rules.is_comparable(outage) }
  proved require every j, later in outages {
    every i in 0..j { outages[i].branch < later.branch }
  }

  claim is_permutation(outages, old outages)
  claim rules.is_worst_first(outages)

  outages.sort_by(outage => {
    severity = Int(outage.severity)
    impact = outage.impact else {
      mw = outage.shed_mw else return (severity, 0.0, 0.0, 0.0, outage.branch)
      return (severity, 1.0, -(mw * 1e3).round(), 0.0, outage.branch)
    }

    loading = impact.highest_loading?.value else 0.0

    // The figures are rounded, or their last digits would settle what the next figure should.
    (
      severity,
      -(impact.lost_mw * 1e3).round(),
      -(impact.stress * 1e4).round(),
      -(loading * 1e5).round(),
      outage.branch,
    )
  })
}
