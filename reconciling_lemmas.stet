// The steps behind the claims on `reconcile`, and the terms that its helpers' claims are written
// in. None of this is compiled.

part of salvager

// ---- Versions ----

// A call of the version that the vote is for.
spec fn call_for(vote: Vote<Version>) -> Call {
  Version { calling, called, start_time, seconds } = vote.answer
  Call { sequence: vote.question, calling, called, start_time, seconds, release_cause: :absent }
}

spec fn are_leads(range: Run, reports: [Report], leads: Leads) -> Bool {
  (every number: Natural {
    leads.has(number) == (range.has(number) and is_given(reports, number))
  })
    and (every number, lead in leads { (lead.winner is not none) == has_winner(reports, number) })
    and every call: Call {
      if leads.get(call.sequence) is some(lead) {
        wins(reports, call) == (lead.winner == version_of(call))
      }
    }
}

// ---- Bills ----

// Whether each bill is the first of its kind, and of the version that wins its number. That version
// may still turn up with a better cause.
spec fn are_candidates(range: Run, reports: [Report], bills: Map<Natural, Bill>) -> Bool {
  every number, bill in bills {
    range.has(number)
      and bill.call.sequence == number
      and wins(reports, bill.call)
      and is_first_appearance(reports, bill)
  }
}

// Whether the bills allow for this piece. If it's of a winning version, its number has a bill, and
// not with a worse cause.
spec fn is_weighed(
  reports: [Report],
  leads: Leads,
  bills: Map<Natural, Bill>,
  piece: Piece,
) -> Bool {
  :call(call) = piece.content else return true
  if not is_winning(leads, call) { return true }
  bills.get(call.sequence) is some(bill) and not outranks(reports, call, bill.call)
}

// Whether the candidates are final: none has a better cause to come, and no winner lacks a bill.
spec fn are_fair_bills(range: Run, reports: [Report], bills: Map<Natural, Bill>) -> Bool {
  are_candidates(range, reports, bills)
    and (every _, bill in bills { has_best_cause(reports, bill.call) })
    and every number: Natural {
      if range.has(number) and has_winner(reports, number) { bills.has(number) }
    }
}

spec fn is_settled(range: Run, reports: [Report], settled: Settlement) -> Bool {
  are_fair_bills(range, reports, settled.bills) and every number: Natural {
    settled.given.has(number) == (range.has(number) and is_given(reports, number))
  }
}

// ---- Outcomes ----

// Whether the given numbers rise within the range, and each bill is under its own number.
spec fn is_well_formed(range: Run, settled: Settlement) -> Bool {
  Settlement { given, bills } = settled
  (every number in given { range.has(number) })
    and (every j in 0..given.size {
      every i in 0..j { given[i] < given[j] }
    })
    and every number, bill in bills { bill.call.sequence == number }
}

spec fn follows_from(range: Run, settled: Settlement, outcome: Outcome) -> Bool {
  match outcome {
    :billed(bill) => settled.bills.get(bill.call.sequence) == bill
    :disputed(number) => settled.given.has(number) and not settled.bills.has(number)
    :missing(run) => range.has(run.first)
      and range.has(run.last)
      and every number in settled.given { not run.has(number) }
  }
}

proof fn outcomes_are_fair(
  range: Run,
  reports: [Report],
  settled: Settlement,
  outcomes: [Outcome],
) {
  require is_settled(range, reports, settled)
  require every outcome in outcomes { follows_from(range, settled, outcome) }
  claim every outcome in outcomes { is_fair_outcome(reports, outcome) }
  claim every outcome in outcomes {
    if outcome is :billed(bill) { not loses_cause(reports, bill.call) }
  }
}

// ---- Fates ----

proof fn same_version_fares_alike(reports: [Report], a: Call, b: Call) {
  require is_same_version(a, b)
  claim copies_with(reports, a) == copies_with(reports, b)
  claim wins(reports, a) == wins(reports, b)
}

proof fn fate_is_fair(range: Run, reports: [Report], bills: Map<Natural, Bill>, i: Size, j: Size) {
  require are_fair_bills(range, reports, bills)
  require i < reports.size, j < reports[i].pieces.size, is_in_order(reports[i].pieces)
  claim is_fair_fate(range, reports, i, j, fate(range, bills, i, reports[i].pieces[j]))

  :call(call) = reports[i].pieces[j].content else return
  if bills.get(call.sequence) is some(bill) {
    prove wins(reports, bill.call) and is_first_appearance(reports, bill)
    prove has_winner(reports, call.sequence)
    if is_same_version(bill.call, call) { same_version_fares_alike(reports, bill.call, call) }
  }
}

// ---- The order of the copies ----

// What's left of `is_first_appearance` when the copies may be in any order.
spec fn bill_appears(reports: [Report], outcome: Outcome) -> Bool {
  :billed(bill) = outcome else return true
  any report in reports {
    any piece in report.pieces { piece.content == :call(bill.call) }
  }
}

proof fn bills_appear(reports: [Report], outcomes: [Outcome]) {
  require every outcome in outcomes { is_fair_outcome(reports, outcome) }
  claim every outcome in outcomes { bill_appears(reports, outcome) }
}

// All that the claims on `reconcile` say about its outcomes, apart from which appearance is billed.
spec fn are_right(first: Int, last: Int, reports: [Report], outcomes: [Outcome]) -> Bool {
  is_rising(outcomes) and spans(outcomes, first, last) and every outcome in outcomes {
    last_number(outcome) <= last
      and follows_the_votes(reports, outcome)
      and bill_appears(reports, outcome)
  }
}

proof fn right_in_any_order(first: Int, last: Int, a: [Report], b: [Report], outcomes: [Outcome]) {
  require is_permutation(a, b), are_right(first, last, b, outcomes)
  claim are_right(first, last, a, outcomes)

  prove every call: Call { wins(a, call) == wins(b, call) }
}

// Only one list of outcomes is right, since each is fixed by where the one before it stops.
proof fn outcomes_match_at(
  first: Int,
  last: Int,
  reports: [Report],
  a: [Outcome],
  b: [Outcome],
  i: Int,
) {
  require are_right(first, last, reports, a), are_right(first, last, reports, b), 0 <= i < a.size
  decreases i
  claim i < b.size and is_same_outcome(a[i], b[i])

  if i > 0 { outcomes_match_at(first, last, reports, a, b, i - 1) }
  prove i < b.size and first_number(a[i]) == first_number(b[i])
  prove (a[i] is :missing(_)) == (b[i] is :missing(_))
  if a[i] is :missing(_) {
    prove i + 1 == a.size or is_given(reports, first_number(a[i + 1]))
    prove i + 1 == b.size or is_given(reports, first_number(b[i + 1]))
  }
}

proof fn sums_match(a: [Outcome], b: [Outcome]) {
  require are_same_outcomes(a, b)
  claim a.count(outcome => outcome is :billed(_)) == b.count(outcome => outcome is :billed(_))
  claim a.sum(charged_seconds) == b.sum(charged_seconds)
}

proof fn results_match(first: Int, last: Int, a: Reconciliation, b: Reconciliation) {
  require is_permutation(a.reports, b.reports)
  require are_right(first, last, a.reports, a.outcomes),
    are_right(first, last, b.reports, b.outcomes)
  require is_added_up(a), is_added_up(b)
  require is_compared_fairly(a, last - first + 1), is_compared_fairly(b, last - first + 1)
  claim are_same_outcomes(a.outcomes, b.outcomes)
  claim a.comparison == b.comparison

  right_in_any_order(first, last, a.reports, b.reports, b.outcomes)
  prove every i in 0..a.outcomes.size {
    i < b.outcomes.size and is_same_outcome(a.outcomes[i], b.outcomes[i])
  } by {
    outcomes_match_at(first, last, a.reports, a.outcomes, b.outcomes, i)
  }

  outcomes_match_at(first, last, a.reports, b.outcomes, a.outcomes, b.outcomes.size - 1)
  sums_match(a.outcomes, b.outcomes)
  prove every stated: Totals {
    is_chosen(a.reports, last - first + 1, stated) == is_chosen(b.reports, last - first + 1, stated)
  }
}

spec fn has_same_numbers(a: [Run], b: [Run]) -> Bool {
  every number: Int { is_requested(a, number) == is_requested(b, number) }
}

// Runs that are apart can list a set of numbers in only one way.
proof fn runs_match_at(a: [Run], b: [Run], i: Int) {
  require are_apart(a), are_apart(b), has_same_numbers(a, b), 0 <= i < a.size
  decreases i
  claim i < b.size and a[i] == b[i]

  if i > 0 { runs_match_at(a, b, i - 1) }

  // Each list has the first number of the other's run, and neither has the one after its own.
  prove is_requested(a, a[i].first) and is_requested(b, a[i].first)
  prove is_requested(b, b[i].first) and is_requested(a, b[i].first)
  prove not is_requested(a, a[i].last + 1) and not is_requested(b, b[i].last + 1)
}

proof fn requests_match(first: Int, last: Int, a: Reconciliation, b: Reconciliation) {
  require are_same_outcomes(a.outcomes, b.outcomes), a.comparison == b.comparison
  require asks_fairly(a, first, last), asks_fairly(b, first, last)
  claim a.requests == b.requests

  prove has_same_numbers(a.requests, b.requests)

  if b.requests.size > 0 { runs_match_at(b.requests, a.requests, b.requests.size - 1) }
}
