// Says which numbers to ask the switch for again.

part of salvager

fn list_requests(range: Run, outcomes: [Outcome], comparison: Comparison) -> List<Run> {
  proved require is_rising(outcomes) and spans(outcomes, range.first, range.last)
  proved require every outcome in outcomes {
    range.first <= first_number(outcome) and last_number(outcome) <= range.last
  }

  claim result.is_empty() == (comparison is :agrees)
  claim are_apart(result) and every number: Int {
    is_requested(result, number)
      == (comparison is not :agrees and range.has(number) and is_in_doubt(outcomes, number))
  }

  if comparison is :agrees { return [] }

  var requests = List<Run>()
  for i, outcome in outcomes {
    invariant every run in requests {
      range.first <= run.first and i > 0 and run.last <= last_number(outcomes[i - 1])
    }

    invariant requests.is_empty() == every j in 0..i { outcomes[j] is :billed(_) }
    invariant every number: Int {
      is_requested(requests, number)
        == (range.has(number) and any j in 0..i { casts_doubt(outcomes[j], number) })
    }

    doubted = numbers_in_doubt(range, outcome) else continue
    if requests.last() is some(latest) and doubted.first - 1 <= latest.last {
      requests[requests.size - 1] = Run { first: latest.first, last: doubted.last }
    } else {
      requests.push(doubted)
    }
  }

  // With every number billed, the bytes can't say which call is wrong.
  if requests.is_empty() { [range] } else { requests }
}

fn numbers_in_doubt(range: Run, outcome: Outcome) -> Run? {
  proved require range.first <= first_number(outcome)

  match outcome {
    :billed(_) => none
    :disputed(number) => Run { first: number, last: number }
    // Lost bytes may have joined the call before the run to the fields of one that's in it.
    :missing(run) => Run { first: max(run.first - 1, range.first), last: run.last }
  }
}
