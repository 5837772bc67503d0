// Says what became of each number in the range, and adds up the bills.

part of salvager

// The missing numbers are the gaps between the given ones, so the range itself is never walked.
fn list_outcomes(range: Run, settled: Settlement) -> List<Outcome> {
  proved require is_well_formed(range, settled)
  claim every number: Int {
    result.count(outcome => covers(outcome, number)) == Int(range.has(number))
  }

  claim is_rising(result) and result.size <= 2 * settled.given.size + 1
  claim every outcome in result { follows_from(range, settled, outcome) }
  claim spans(result, range.first, range.last) and result.size <= range.last - range.first + 1

  // `listed` is the last number so far, since the next one may be too large for an Int.
  var outcomes = List<Outcome>(), listed = range.first - 1
  for i, number in settled.given {
    invariant listed == if i == 0 { range.first - 1 } else { settled.given[i - 1] }
    invariant every each: Int {
      outcomes.count(outcome => covers(outcome, each)) == Int(range.first <= each <= listed)
    }

    invariant every outcome in outcomes { follows_from(range, settled, outcome) }
    invariant is_rising(outcomes) and outcomes.size <= min(2 * i, listed - range.first + 1)
    invariant if outcomes.last() is some(latest) {
      first_number(outcomes[0]) == range.first
        and last_number(latest) == listed
        and latest is not :missing(_)
    }

    if listed < number - 1 {
      outcomes.push(:missing(Run { first: listed + 1, last: number - 1 }))
    }

    outcomes.push(match settled.bills.get(number) {
      some(bill) => :billed(bill)
      none => :disputed(number)
    })

    listed = number
  }

  if listed < range.last {
    outcomes.push(:missing(Run { first: listed + 1, last: range.last }))
  }

  outcomes
}

fn add_up(outcomes: [Outcome]) -> Totals {
  // There are at most two for each given number, which is too few for the seconds to overflow.
  proved require outcomes.size <= 1 << 33
  claim result.calls == outcomes.count(outcome => outcome is :billed(_))
  claim result.seconds == outcomes.sum(charged_seconds)

  var calls = 0, seconds = 0
  for i, outcome in outcomes {
    // No call lasts 100 hours.
    invariant 0 <= calls <= i and 0 <= seconds <= calls * 100 * 3600

    :billed(bill) = outcome else continue
    calls += 1
    seconds += bill.call.seconds
  }

  Totals { calls, seconds }
}
