// Reconciles the copies of one batch by sequence number, so that each call is billed at most once.

part of salvager

// The sequence numbers from `first` to `last`, including both.
pub data Run { first: Natural, last: Natural } where first <= last

fn Run.has(self, number: Int) -> Bool { @first <= number <= @last }

pub type RefusedRange = first_is_negative | first_is_above_last

// A call to bill, which is the bytes from `start` up to `end` of one copy. Copies count from 0.
pub data Bill { call: Call, copy_index: Size, start: Size, end: Size }

// What became of one sequence number, or of a whole run of those that no copy gives.
pub type Outcome = billed(Bill) | disputed(Natural) | missing(Run)

// What became of one call.
pub type Fate =
  // The winning version's first appearance, by copy and then by byte, with its best release cause.
  | billed
  // Any other appearance of the winning version.
  | repeat
  // Another version is in the most copies.
  | outvoted
  // Versions of its number tie for the most copies, whether or not it's one of them.
  | disputed
  | out_of_range

pub data Reconciliation {
  // What `salvage` returns for each copy.
  reports: List<Report>,
  // For each copy, an item for each of its report's pieces. Only a call has a fate.
  fates: List<List<Fate?>>,
  // The whole range, in rising order.
  outcomes: List<Outcome>,
  // The totals of the calls that are billed.
  billed: Totals,
  // How those compare with the trailer in the most copies, of those that count the whole range.
  comparison: Comparison,
  // The numbers to ask the switch for again, as rising runs.
  requests: List<Run>,
}

// Reconciles the copies of the batch whose calls are numbered from `first` to `last`. Any bytes are
// accepted, and the result keeps no pointer into them.
export fn reconcile(first: Int, last: Int, copies: [[u8]]) -> Reconciliation fails RefusedRange {
  claim terminates
  claim fails == (first < 0 or first > last)

  // **Each copy** is salvaged on its own.
  claim if succeeds { result.reports == copies.map(salvage) }

  // **Every number** in the range has exactly one outcome, and no other number has any.
  claim if succeeds {
    every number: Int {
      result.outcomes.count(outcome => covers(outcome, number)) == Int(first <= number <= last)
    }
  }

  claim if succeeds {
    is_rising(result.outcomes) and spans(result.outcomes, first, last)
  }

  // **The version in the most copies** is billed, from its first record with the best release
  // cause. Versions that tie are disputed.
  claim if succeeds {
    every outcome in result.outcomes { is_fair_outcome(result.reports, outcome) }
  }

  // **No cause is lost.** A bill lacks a readable one only if every record of its version does.
  claim if succeeds {
    every outcome in result.outcomes {
      if outcome is :billed(bill) { not loses_cause(result.reports, bill.call) }
    }
  }

  // **Each call** has the one fate that the rules give it.
  claim if succeeds {
    0 <= first <= last and has_fair_fates(Run { first, last }, result.reports, result.fates)
  }

  // **Totals.** They are those of the calls that are billed.
  claim if succeeds { is_added_up(result) }

  // **The trailer** that they're compared with is the one in the most copies.
  claim if succeeds { is_compared_fairly(result, last - first + 1) }

  // **No false all-clear.** The trailer never agrees while a number is disputed or missing.
  claim if succeeds and result.comparison is :agrees {
    every outcome in result.outcomes { outcome is :billed(_) }
  }

  // **No batch stalls.** Something is asked for exactly when the trailer doesn't agree.
  claim if succeeds { result.requests.is_empty() == (result.comparison is :agrees) }

  // **No charge is forgotten.** Each number that isn't billed is asked for.
  claim if succeeds {
    every outcome in result.outcomes {
      every number in first_number(outcome)..=last_number(outcome) {
        outcome is :billed(_) or is_requested(result.requests, number)
      }
    }
  }

  // **Requests** are for just the numbers in doubt, and none is asked for twice.
  claim if succeeds { asks_fairly(result, first, last) }

  if first < 0 { fail :first_is_negative }
  if first > last { fail :first_is_above_last }

  range = Run { first, last }
  reports = copies.map(salvage)
  prove every i, report in reports { is_in_order(report.pieces) } by {
    tiling_is_in_order(report.pieces, copies[i].size)
  }

  verdicts = settle(range, reports)
  fates = list_fates(range, reports, verdicts)
  outcomes = list_outcomes(range, verdicts)
  proof outcomes_are_fair(range, reports, verdicts, outcomes)

  billed = add_up(outcomes)
  comparison: Comparison = match choose_trailer(range, reports) {
    some(stated) => compare_totals(stated, billed)
    none => :no_trailer
  }

  requests = list_requests(range, outcomes, comparison)
  Reconciliation { reports, fates, outcomes, billed, comparison, requests }
}

// **The order of the copies** changes no outcome, no bill's readable cause, no request, and not the
// comparison with the trailer.
pub proof fn order_is_ignored(first: Int, last: Int, copies: [[u8]], reordered: [[u8]]) {
  require 0 <= first <= last, is_permutation(copies, reordered)
  claim if reconcile(first, last, copies) returns a
      and reconcile(first, last, reordered) returns b {
    are_same_outcomes(a.outcomes, b.outcomes)
      and a.comparison == b.comparison
      and a.requests == b.requests
  }

  if reconcile(first, last, copies) returns a and reconcile(first, last, reordered) returns b {
    permutation_map(copies, reordered, salvage)
    bills_appear(a.reports, a.outcomes)
    bills_appear(b.reports, b.outcomes)
    results_match(first, last, a, b)
    requests_match(first, last, a, b)
  }
}

// What calls with one number have to share to be the same.
data Version { calling: PhoneNumber, called: PhoneNumber, start_time: LocalTime, seconds: Seconds }

fn version_of(call: Call) -> Version {
  Call { calling, called, start_time, seconds, .. } = call
  Version { calling, called, start_time, seconds }
}

fn vote_for(call: Call) -> Vote<Version> {
  Vote { question: call.sequence, answer: version_of(call) }
}

type Verdict = billed(Bill) | disputed

// Returns the verdict on each number in the range that any copy gives.
fn settle(range: Run, reports: [Report]) -> Map<Natural, Verdict> {
  claim is_settled(range, reports, result)

  leads = leading_versions(range, reports)
  causes = poll_causes(range, reports)

  var verdicts = Map<Natural, Verdict>()
  for copy_index, report in reports {
    invariant fits(range, verdicts) and are_candidates(reports, verdicts)
    invariant every i in 0..copy_index {
      every passed in reports[i].pieces { is_weighed(reports, leads, verdicts, passed) }
    }

    for at, piece in report.pieces {
      invariant fits(range, verdicts) and are_candidates(reports, verdicts)
      invariant every i in 0..copy_index {
        every passed in reports[i].pieces { is_weighed(reports, leads, verdicts, passed) }
      }

      invariant every j in 0..at { is_weighed(reports, leads, verdicts, report.pieces[j]) }

      :call(call) = piece.content else continue
      if verdicts.get(call.sequence) is some(verdict) {
        // A bill only moves to a later appearance for a better release cause.
        :billed(earlier) = verdict else continue
        if not has_better_cause(causes, call, earlier.call) { continue }
      }

      lead = leads.get(call.sequence) else continue
      if lead.winner is none {
        verdicts[call.sequence] = :disputed
      } else if lead.winner == version_of(call) {
        bill = Bill { call, copy_index, start: piece.start, end: piece.end }
        verdicts[call.sequence] = :billed(bill)
      }
    }
  }

  prove every call: Call {
    if decides(leads, call) and copies_with(reports, call) > 0 { verdicts.has(call.sequence) }
  }

  verdicts
}

// Asks each copy which versions it has of each number in the range.
fn leading_versions(range: Run, reports: [Report]) -> Map<Natural, Lead<Version>> {
  claim every number: Natural {
    result.has(number) == (range.has(number) and is_given(reports, number))
  }

  claim every call: Call {
    if result.get(call.sequence) is some(lead) {
      wins(reports, call) == (lead.winner == version_of(call))
    }
  }

  claim every number, lead in result { (lead.winner is not none) == has_winner(reports, number) }

  var versions = Poll<Version>.new()
  for i, report in reports {
    invariant every call: Call {
      versions.votes_for(vote_for(call))
        == if range.has(call.sequence) { copies_with(reports[..i], call) } else { 0 }
    }

    versions.cast(versions_in(range, report.pieces))
  }

  prove every vote: Vote<Version> { vote_for(call_for(vote)) == vote }
  prove every vote: Vote<Version> {
    versions.votes_for(vote)
      == if range.has(vote.question) { copies_with(reports, call_for(vote)) } else { 0 }
  }

  prove every call: Call {
    if range.has(call.sequence) { wins(reports, call) == versions.is_won_by(vote_for(call)) }
  }

  leads = versions.leads()
  prove every question, lead in leads {
    if lead.winner is some(answer) { wins(reports, call_for(Vote { question, answer })) }
  }

  leads
}

fn versions_in(range: Run, pieces: [Piece]) -> Set<Vote<Version>> {
  claim every call: Call {
    result.has(vote_for(call)) == (range.has(call.sequence) and has_version(pieces, call))
  }

  var ballot = Set<Vote<Version>>()
  for piece in pieces {
    if piece.content is :call(call) and range.has(call.sequence) { ballot.add(vote_for(call)) }
  }

  ballot
}

// Asks each copy which readable causes it gives each number in the range, in any version.
fn poll_causes(range: Run, reports: [Report]) -> Poll<u8> {
  claim every vote: Vote<u8> {
    if range.has(vote.question) {
      result.votes_for(vote) == copies_giving(reports, vote.question, vote.answer)
    }
  }

  var causes = Poll<u8>.new()
  for report in reports { causes.cast(causes_in(range, report.pieces)) }

  causes
}

fn causes_in(range: Run, pieces: [Piece]) -> Set<Vote<u8>> {
  claim every vote: Vote<u8> {
    result.has(vote)
      == (range.has(vote.question) and gives_cause(pieces, vote.question, vote.answer))
  }

  var ballot = Set<Vote<u8>>()
  for piece in pieces {
    :call(call) = piece.content else continue
    if range.has(call.sequence) and call.release_cause is :code(code) {
      ballot.add(Vote { question: call.sequence, answer: code })
    }
  }

  ballot
}

// A readable cause beats none. Of two, the one in more copies is better, or in a tie the lower.
fn has_better_cause(causes: Poll<u8>, call: Call, rival: Call) -> Bool {
  :code(code) = call.release_cause else return false
  :code(rival_code) = rival.release_cause else return true

  // Copies nearly always agree, and then there's no need to look up their votes.
  if code == rival_code { return false }

  votes = causes.votes_for(Vote { question: call.sequence, answer: code })
  rival_votes = causes.votes_for(Vote { question: rival.sequence, answer: rival_code })
  votes > rival_votes or (votes == rival_votes and code < rival_code)
}

fn list_fates(range: Run, reports: [Report], verdicts: Map<Natural, Verdict>) -> List<List<Fate?>> {
  proved require is_settled(range, reports, verdicts)
  proved require every report in reports { is_in_order(report.pieces) }
  claim has_fair_fates(range, reports, result)

  prove every i, report in reports {
    every j, piece in report.pieces { is_fair_fate(range, reports, i, j, fate(verdicts, i, piece)) }
  } by {
    fate_is_fair(range, reports, verdicts, i, j)
  }

  List.filled_by(reports.size, i => reports[i].pieces.map(piece => fate(verdicts, i, piece)))
}

fn fate(verdicts: Map<Natural, Verdict>, copy_index: Size, piece: Piece) -> Fate? {
  :call(call) = piece.content else return none
  verdict = verdicts.get(call.sequence) else return :out_of_range
  match verdict {
    :disputed => :disputed
    :billed(bill) if bill.copy_index == copy_index and bill.start == piece.start => :billed
    :billed(bill) if version_of(bill.call) == version_of(call) => :repeat
    :billed(_) => :outvoted
  }
}

// The missing numbers are the gaps between the verdicts, so the range itself is never walked.
fn list_outcomes(range: Run, verdicts: Map<Natural, Verdict>) -> List<Outcome> {
  proved require fits(range, verdicts)
  claim every number: Int {
    result.count(outcome => covers(outcome, number)) == Int(range.has(number))
  }

  claim is_rising(result) and result.size <= 2 * verdicts.size + 1
  claim every outcome in result { follows_from(range, verdicts, outcome) }
  claim spans(result, range.first, range.last) and result.size <= range.last - range.first + 1

  // `listed` is the last number so far, since the next one may be too large for an Int.
  var outcomes = List<Outcome>(), listed = range.first - 1
  numbers = verdicts.keys().sorted()
  for i, number in numbers {
    invariant listed == if i == 0 { range.first - 1 } else { numbers[i - 1] }
    invariant every each: Int {
      outcomes.count(outcome => covers(outcome, each)) == Int(range.first <= each <= listed)
    }

    invariant every outcome in outcomes { follows_from(range, verdicts, outcome) }
    invariant is_rising(outcomes) and outcomes.size <= min(2 * i, listed - range.first + 1)
    invariant if outcomes.last() is some(latest) {
      first_number(outcomes[0]) == range.first
        and last_number(latest) == listed
        and latest is not :missing(_)
    }

    if listed < number - 1 {
      outcomes.push(:missing(Run { first: listed + 1, last: number - 1 }))
    }

    outcomes.push(match verdicts[number] {
      :billed(bill) => :billed(bill)
      :disputed => :disputed(number)
    })

    listed = number
  }

  if listed < range.last {
    outcomes.push(:missing(Run { first: listed + 1, last: range.last }))
  }

  outcomes
}

fn add_up(outcomes: [Outcome]) -> Totals {
  // There are at most two for each entry of a Map, which is too few for the seconds to overflow.
  proved require outcomes.size <= 1 << 33
  claim result.calls == outcomes.count(outcome => outcome is :billed(_))
  claim result.seconds == outcomes.sum(charged_seconds)

  var calls = 0, seconds = 0
  for i, outcome in outcomes {
    // No call lasts 100 hours.
    invariant 0 <= calls <= i and 0 <= seconds <= calls * 100 * 3600

    :billed(bill) = outcome else continue
    calls += 1
    seconds += bill.call.seconds
  }

  Totals { calls, seconds }
}

fn list_requests(range: Run, outcomes: [Outcome], comparison: Comparison) -> List<Run> {
  proved require is_rising(outcomes) and spans(outcomes, range.first, range.last)
  proved require every outcome in outcomes {
    range.first <= first_number(outcome) and last_number(outcome) <= range.last
  }

  claim result.is_empty() == (comparison is :agrees)
  claim are_apart(result) and every number: Int {
    is_requested(result, number)
      == (comparison is not :agrees and range.has(number) and is_in_doubt(outcomes, number))
  }

  if comparison is :agrees { return [] }

  var requests = List<Run>()
  for i, outcome in outcomes {
    invariant every run in requests {
      range.first <= run.first and i > 0 and run.last <= last_number(outcomes[i - 1])
    }

    invariant requests.is_empty() == every j in 0..i { outcomes[j] is :billed(_) }
    invariant every number: Int {
      is_requested(requests, number)
        == (range.has(number) and any j in 0..i { casts_doubt(outcomes[j], number) })
    }

    doubted = numbers_in_doubt(range, outcome) else continue
    if requests.last() is some(latest) and doubted.first - 1 <= latest.last {
      requests[requests.size - 1] = Run { first: latest.first, last: doubted.last }
    } else {
      requests.push(doubted)
    }
  }

  // With every number billed, the bytes can't say which call is wrong.
  if requests.is_empty() { [range] } else { requests }
}

fn numbers_in_doubt(range: Run, outcome: Outcome) -> Run? {
  proved require range.first <= first_number(outcome)

  match outcome {
    :billed(_) => none
    :disputed(number) => Run { first: number, last: number }
    // Lost bytes may have joined the call before the run to the fields of one that's in it.
    :missing(run) => Run { first: max(run.first - 1, range.first), last: run.last }
  }
}

// Asks each copy how many seconds its trailer gives for as many calls as the range has. A partial
// resend's trailer counts fewer, so it answers another question.
fn choose_trailer(range: Run, reports: [Report]) -> Totals? {
  spec size = range.last - range.first + 1
  claim if result is some(stated) {
    is_chosen(reports, size, stated)
  } else {
    every stated: Totals { not is_chosen(reports, size, stated) }
  }

  // No trailer can count the widest range.
  calls = try (range.last - range.first).checked_add(1)

  var trailers = Poll<Natural>.new()
  for i, report in reports {
    invariant every stated: Totals {
      trailers.votes_for(vote_on(stated)) == copies_stating(reports[..i], stated)
    }

    trailers.cast(trailers_in(report.pieces))
  }

  prove every vote: Vote<Natural> {
    trailers.votes_for(vote)
      == copies_stating(reports, Totals { calls: vote.question, seconds: vote.answer })
  }

  leads = trailers.leads()
  Totals { calls, seconds: try (try leads.get(calls)).winner }
}

fn vote_on(stated: Totals) -> Vote<Natural> {
  Vote { question: stated.calls, answer: stated.seconds }
}

fn trailers_in(pieces: [Piece]) -> Set<Vote<Natural>> {
  claim every stated: Totals { result.has(vote_on(stated)) == has_trailer(pieces, stated) }

  var ballot = Set<Vote<Natural>>()
  for piece in pieces {
    if piece.content is :trailer(stated) { ballot.add(vote_on(stated)) }
  }

  ballot
}
