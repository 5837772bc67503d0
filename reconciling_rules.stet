// The terms that the claims on `reconcile` are written in. None of this is compiled.

part of salvager

spec fn first_number(outcome: Outcome) -> Int {
  match outcome {
    :billed(bill) => bill.call.sequence
    :disputed(number) => number
    :missing(run) => run.first
  }
}

spec fn last_number(outcome: Outcome) -> Int {
  if outcome is :missing(run) { run.last } else { first_number(outcome) }
}

spec fn covers(outcome: Outcome, number: Int) -> Bool {
  first_number(outcome) <= number <= last_number(outcome)
}

// Whether each outcome takes up where the one before it stops, and no missing run is cut in two.
spec fn is_rising(outcomes: [Outcome]) -> Bool {
  every i in 1..outcomes.size {
    first_number(outcomes[i]) == last_number(outcomes[i - 1]) + 1
      and not (outcomes[i] is :missing(_) and outcomes[i - 1] is :missing(_))
  }
}

spec fn charged_seconds(outcome: Outcome) -> Int {
  if outcome is :billed(bill) { bill.call.seconds } else { 0 }
}
