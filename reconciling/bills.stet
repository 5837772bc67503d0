// Chooses the record to bill for each number, by the votes on versions and on causes.

part of salvager

data Settlement {
  // The numbers in the range that any copy gives, in rising order. The rest are missing.
  given: List<Natural>,
  // A bill for each of those that has a winning version. The rest are disputed.
  bills: Map<Natural, Bill>,
}

fn settle(range: Run, reports: [Report]) -> Settlement {
  claim is_well_formed(range, result) and is_settled(range, reports, result)

  // No Map has more keys than this, which `add_up` relies on.
  claim result.given.size <= 1 << 32

  leads = leading_versions(range, reports)
  bills = choose_bills(range, reports, leads)
  Settlement { given: leads.keys().sorted(), bills }
}

// Bills each winning version from the first of its records with the best cause.
fn choose_bills(range: Run, reports: [Report], leads: Leads) -> Map<Natural, Bill> {
  proved require are_leads(range, reports, leads)
  claim are_fair_bills(range, reports, result)

  causes = poll_causes(range, reports)
  var bills = Map<Natural, Bill>()
  for copy_index, report in reports {
    invariant are_candidates(range, reports, bills)
    invariant every i in 0..copy_index {
      every passed in reports[i].pieces { is_weighed(reports, leads, bills, passed) }
    }

    for at, piece in report.pieces {
      invariant are_candidates(range, reports, bills)
      invariant every i in 0..copy_index {
        every passed in reports[i].pieces { is_weighed(reports, leads, bills, passed) }
      }

      invariant every j in 0..at { is_weighed(reports, leads, bills, report.pieces[j]) }

      :call(call) = piece.content else continue
      if is_best_so_far(causes, bills, call) and is_winning(leads, call) {
        bills[call.sequence] = Bill { call, copy_index, start: piece.start, end: piece.end }
      }
    }
  }

  prove every call: Call {
    if is_winning(leads, call) and copies_with(reports, call) > 0 { bills.has(call.sequence) }
  }

  bills
}

// A later record only takes the place of an earlier one if it has a better cause.
inline fn is_best_so_far(causes: Poll<u8>, bills: Map<Natural, Bill>, call: Call) -> Bool {
  earlier = bills.get(call.sequence) else return true
  has_better_cause(causes, call, earlier.call)
}
