// Chooses the record to bill for each number.

part of salvager

type Verdict = billed(Bill) | disputed

// Returns the verdict on each number in the range that any copy gives.
fn settle(range: Run, reports: [Report]) -> Map<Natural, Verdict> {
  claim is_settled(range, reports, result)

  leads = leading_versions(range, reports)
  causes = poll_causes(range, reports)

  var verdicts = Map<Natural, Verdict>()
  for copy_index, report in reports {
    invariant fits(range, verdicts) and are_candidates(reports, verdicts)
    invariant every i in 0..copy_index {
      every passed in reports[i].pieces { is_weighed(reports, leads, verdicts, passed) }
    }

    for at, piece in report.pieces {
      invariant fits(range, verdicts) and are_candidates(reports, verdicts)
      invariant every i in 0..copy_index {
        every passed in reports[i].pieces { is_weighed(reports, leads, verdicts, passed) }
      }

      invariant every j in 0..at { is_weighed(reports, leads, verdicts, report.pieces[j]) }

      :call(call) = piece.content else continue
      if verdicts.get(call.sequence) is some(verdict) {
        // A bill only moves to a later appearance for a better release cause.
        :billed(earlier) = verdict else continue
        if not has_better_cause(causes, call, earlier.call) { continue }
      }

      lead = leads.get(call.sequence) else continue
      if lead.winner is none {
        verdicts[call.sequence] = :disputed
      } else if lead.winner == version_of(call) {
        bill = Bill { call, copy_index, start: piece.start, end: piece.end }
        verdicts[call.sequence] = :billed(bill)
      }
    }
  }

  prove every call: Call {
    if decides(leads, call) and copies_with(reports, call) > 0 { verdicts.has(call.sequence) }
  }

  verdicts
}
