// Reconciles the copies of one batch by sequence number, so that each call is billed at most once.
// This file has the public types and the claims. Each step has a file in reconciling/.

part of salvager

// The sequence numbers from `first` to `last`, including both.
pub data Run { first: Natural, last: Natural } where first <= last

fn Run.has(self, number: Int) -> Bool { @first <= number <= @last }

pub type RefusedRange = first_is_negative | first_is_above_last

// A call to bill, which is the bytes from `start` up to `end` of one copy. Copies count from 0.
pub data Bill { call: Call, copy_index: Size, start: Size, end: Size }

// What became of one sequence number, or of a whole run of those that no copy gives.
pub type Outcome = billed(Bill) | disputed(Natural) | missing(Run)

// What became of one call.
pub type Fate =
  // The winning version's first appearance, by copy and then by byte, with its best release cause.
  | billed
  // Any other appearance of the winning version.
  | repeat
  // Another version is in the most copies.
  | outvoted
  // Versions of its number tie for the most copies, whether or not it's one of them.
  | disputed
  | out_of_range

pub data Reconciliation {
  // What `salvage` returns for each copy.
  reports: List<Report>,
  // For each copy, an item for each of its report's pieces. Only a call has a fate.
  fates: List<List<Fate?>>,
  // The whole range, in rising order.
  outcomes: List<Outcome>,
  // The totals of the calls that are billed.
  billed: Totals,
  // How those compare with the trailer in the most copies, of those that count the whole range.
  comparison: Comparison,
  // The numbers to ask the switch for again, as rising runs.
  requests: List<Run>,
}

// Reconciles the copies of the batch whose calls are numbered from `first` to `last`. Any bytes are
// accepted, and the result keeps no pointer into them.
export fn reconcile(first: Int, last: Int, copies: [[u8]]) -> Reconciliation fails RefusedRange {
  claim terminates
  claim fails == (first < 0 or first > last)

  // **Each copy** is salvaged on its own.
  claim if succeeds { result.reports == copies.map(salvage) }

  // **Every number** in the range has exactly one outcome, and no other number has any.
  claim if succeeds {
    every number: Int {
      result.outcomes.count(outcome => covers(outcome, number)) == Int(first <= number <= last)
    }
  }

  claim if succeeds {
    is_rising(result.outcomes) and spans(result.outcomes, first, last)
  }

  // **The version in the most copies** is billed, from its first record with the best release
  // cause. Versions that tie are disputed.
  claim if succeeds {
    every outcome in result.outcomes { is_fair_outcome(result.reports, outcome) }
  }

  // **No cause is lost.** A bill lacks a readable one only if every record of its version does.
  claim if succeeds {
    every outcome in result.outcomes {
      if outcome is :billed(bill) { not loses_cause(result.reports, bill.call) }
    }
  }

  // **Each call** has the one fate that the rules give it.
  claim if succeeds {
    0 <= first <= last and has_fair_fates(Run { first, last }, result.reports, result.fates)
  }

  // **Totals.** They are those of the calls that are billed.
  claim if succeeds { is_added_up(result) }

  // **The trailer** that they're compared with is the one in the most copies.
  claim if succeeds { is_compared_fairly(result, last - first + 1) }

  // **No false all-clear.** The trailer never agrees while a number is disputed or missing.
  claim if succeeds and result.comparison is :agrees {
    every outcome in result.outcomes { outcome is :billed(_) }
  }

  // **No batch stalls.** Something is asked for exactly when the trailer doesn't agree.
  claim if succeeds { result.requests.is_empty() == (result.comparison is :agrees) }

  // **No charge is forgotten.** Each number that isn't billed is asked for.
  claim if succeeds {
    every outcome in result.outcomes {
      every number in first_number(outcome)..=last_number(outcome) {
        outcome is :billed(_) or is_requested(result.requests, number)
      }
    }
  }

  // **Requests** are for just the numbers in doubt, and none is asked for twice.
  claim if succeeds { asks_fairly(result, first, last) }

  if first < 0 { fail :first_is_negative }
  if first > last { fail :first_is_above_last }

  range = Run { first, last }
  reports = copies.map(salvage)
  prove every i, report in reports { is_in_order(report.pieces) } by {
    tiling_is_in_order(report.pieces, copies[i].size)
  }

  settled = settle(range, reports)
  fates = list_fates(range, reports, settled.bills)
  outcomes = list_outcomes(range, settled)
  proof outcomes_are_fair(range, reports, settled, outcomes)

  billed = add_up(outcomes)
  comparison: Comparison = match choose_trailer(range, reports) {
    some(stated) => compare_totals(stated, billed)
    none => :no_trailer
  }

  requests = list_requests(range, outcomes, comparison)
  Reconciliation { reports, fates, outcomes, billed, comparison, requests }
}

// **The order of the copies** changes no outcome, no bill's readable cause, no request, and not the
// comparison with the trailer.
pub proof fn order_is_ignored(first: Int, last: Int, copies: [[u8]], reordered: [[u8]]) {
  require 0 <= first <= last, is_permutation(copies, reordered)
  claim if reconcile(first, last, copies) returns a
      and reconcile(first, last, reordered) returns b {
    are_same_outcomes(a.outcomes, b.outcomes)
      and a.comparison == b.comparison
      and a.requests == b.requests
  }

  if reconcile(first, last, copies) returns a and reconcile(first, last, reordered) returns b {
    permutation_map(copies, reordered, salvage)
    bills_appear(a.reports, a.outcomes)
    bills_appear(b.reports, b.outcomes)
    results_match(first, last, a, b)
    requests_match(first, last, a, b)
  }
}
