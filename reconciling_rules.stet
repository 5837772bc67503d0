// The terms that the claims on `reconcile` are written in. None of this is compiled.

part of salvager

spec fn first_number(outcome: Outcome) -> Int {
  match outcome {
    :billed(bill) => bill.call.sequence
    :disputed(number) => number
    :missing(run) => run.first
  }
}

spec fn last_number(outcome: Outcome) -> Int {
  if outcome is :missing(run) { run.last } else { first_number(outcome) }
}

spec fn covers(outcome: Outcome, number: Int) -> Bool {
  first_number(outcome) <= number <= last_number(outcome)
}

// Whether each outcome takes up where the one before it stops, and no missing run is cut in two.
spec fn is_rising(outcomes: [Outcome]) -> Bool {
  every i in 1..outcomes.size {
    first_number(outcomes[i]) == last_number(outcomes[i - 1]) + 1
      and not (outcomes[i] is :missing(_) and outcomes[i - 1] is :missing(_))
  }
}

spec fn spans(outcomes: [Outcome], first: Int, last: Int) -> Bool {
  outcomes.size > 0
    and first_number(outcomes[0]) == first
    and last_number(outcomes[outcomes.size - 1]) == last
}

spec fn is_added_up(reconciled: Reconciliation) -> Bool {
  reconciled.billed.calls == reconciled.outcomes.count(outcome => outcome is :billed(_))
    and reconciled.billed.seconds == reconciled.outcomes.sum(charged_seconds)
}

spec fn charged_seconds(outcome: Outcome) -> Int {
  if outcome is :billed(bill) { bill.call.seconds } else { 0 }
}

// ---- Versions ----

spec fn is_same_version(a: Call, b: Call) -> Bool {
  a.sequence == b.sequence
    and a.calling == b.calling
    and a.called == b.called
    and a.start_time.unix_seconds == b.start_time.unix_seconds
    and a.start_time.utc_offset_minutes == b.start_time.utc_offset_minutes
    and a.seconds == b.seconds
}

spec fn holds_version(piece: Piece, call: Call) -> Bool {
  piece.content is :call(held) and is_same_version(held, call)
}

spec fn has_version(pieces: [Piece], call: Call) -> Bool {
  any piece in pieces { holds_version(piece, call) }
}

spec fn copies_with(reports: [Report], call: Call) -> Int {
  reports.count(report => has_version(report.pieces, call))
}

// Whether some copy has this version, and no other version of its number is in as many.
spec fn wins(reports: [Report], call: Call) -> Bool {
  copies_with(reports, call) > 0 and every other: Call {
    if other.sequence == call.sequence and not is_same_version(other, call) {
      copies_with(reports, other) < copies_with(reports, call)
    }
  }
}

spec fn is_given(reports: [Report], number: Int) -> Bool {
  any call: Call { call.sequence == number and copies_with(reports, call) > 0 }
}

spec fn has_winner(reports: [Report], number: Int) -> Bool {
  any call: Call { call.sequence == number and wins(reports, call) }
}

// ---- Release causes ----

spec fn readable_cause(call: Call) -> u8? {
  if call.release_cause is :code(code) { code } else { none }
}

// A call of any version can give its number a cause.
spec fn gives_cause(pieces: [Piece], number: Int, code: u8) -> Bool {
  any piece in pieces {
    piece.content is :call(call) and call.sequence == number and call.release_cause == :code(code)
  }
}

spec fn copies_giving(reports: [Report], number: Int, code: u8) -> Int {
  reports.count(report => gives_cause(report.pieces, number, code))
}

// Whether the call's cause is readable, and the rival's isn't, or is in fewer copies, or is higher
// and in as many.
spec fn outranks(reports: [Report], call: Call, rival: Call) -> Bool {
  code = readable_cause(call) else return false
  rival_code = readable_cause(rival) else return true
  margin =
    copies_giving(reports, call.sequence, code) - copies_giving(reports, rival.sequence, rival_code)
  if margin == 0 { code < rival_code } else { margin > 0 }
}

spec fn holds_better_cause(reports: [Report], piece: Piece, call: Call) -> Bool {
  piece.content is :call(held) and is_same_version(held, call) and outranks(reports, held, call)
}

// Whether no appearance of this call's version has a cause that outranks its own.
spec fn has_best_cause(reports: [Report], call: Call) -> Bool {
  every report in reports {
    every piece in report.pieces { not holds_better_cause(reports, piece, call) }
  }
}

spec fn loses_cause(reports: [Report], billed: Call) -> Bool {
  billed.release_cause is not :code(_) and any report in reports {
    any piece in report.pieces {
      piece.content is :call(call)
        and is_same_version(call, billed)
        and call.release_cause is :code(_)
    }
  }
}

// Whether the calls are one version, and have the same readable cause or none.
spec fn is_alike(a: Call, b: Call) -> Bool {
  is_same_version(a, b) and readable_cause(a) == readable_cause(b)
}

spec fn holds_alike(piece: Piece, call: Call) -> Bool {
  piece.content is :call(held) and is_alike(held, call)
}

spec fn has_alike(pieces: [Piece], call: Call) -> Bool {
  any piece in pieces { holds_alike(piece, call) }
}

// ---- Outcomes and fates ----

// Whether the bill is one piece of its copy in every value, and no earlier call is alike.
spec fn is_first_appearance(reports: [Report], bill: Bill) -> Bool {
  report = reports.get(bill.copy_index) else return false
  (every i in 0..bill.copy_index { not has_alike(reports[i].pieces, bill.call) })
    and any i, piece in report.pieces {
      piece == Piece { start: bill.start, end: bill.end, content: :call(bill.call) }
        and every j in 0..i { not holds_alike(report.pieces[j], bill.call) }
    }
}

// What the votes decide, which is all but the choice among records that are alike.
spec fn follows_the_votes(reports: [Report], outcome: Outcome) -> Bool {
  match outcome {
    :billed(bill) => wins(reports, bill.call) and has_best_cause(reports, bill.call)
    :disputed(number) => is_given(reports, number) and not has_winner(reports, number)
    :missing(run) => every number in run.first..=run.last { not is_given(reports, number) }
  }
}

spec fn is_fair_outcome(reports: [Report], outcome: Outcome) -> Bool {
  follows_the_votes(reports, outcome)
    and if outcome is :billed(bill) { is_first_appearance(reports, bill) } else { true }
}

// Whether this is the fate of one piece of one copy.
spec fn is_fair_fate(
  range: Run,
  reports: [Report],
  copy_index: Int,
  piece_index: Int,
  fate: Fate?,
) -> Bool {
  report = reports.get(copy_index) else return false
  piece = report.pieces.get(piece_index) else return false
  :call(call) = piece.content else return fate is none
  if call.sequence < range.first or call.sequence > range.last { return fate == :out_of_range }
  if not has_winner(reports, call.sequence) { return fate == :disputed }
  if not wins(reports, call) { return fate == :outvoted }
  if not has_best_cause(reports, call) { return fate == :repeat }

  is_repeat = (any i in 0..copy_index { has_alike(reports[i].pieces, call) })
    or any j in 0..piece_index { holds_alike(report.pieces[j], call) }

  if is_repeat { fate == :repeat } else { fate == :billed }
}

spec fn has_fair_fates(range: Run, reports: [Report], fates: [List<Fate?>]) -> Bool {
  fates.size == reports.size and every i, row in fates {
    row.size == reports[i].pieces.size
      and every j, fate in row { is_fair_fate(range, reports, i, j, fate) }
  }
}

// ---- The trailer ----

spec fn has_trailer(pieces: [Piece], stated: Totals) -> Bool {
  any piece in pieces { piece.content == :trailer(stated) }
}

spec fn copies_stating(reports: [Report], stated: Totals) -> Int {
  reports.count(report => has_trailer(report.pieces, stated))
}

// Whether this trailer counts `size` calls, and is in more copies than any other that does.
spec fn is_chosen(reports: [Report], size: Int, stated: Totals) -> Bool {
  stated.calls == size and copies_stating(reports, stated) > 0 and every other: Totals {
    if other.calls == size and other != stated {
      copies_stating(reports, other) < copies_stating(reports, stated)
    }
  }
}

spec fn is_compared_fairly(reconciled: Reconciliation, size: Int) -> Bool {
  Reconciliation { reports, billed, comparison, .. } = reconciled
  match comparison {
    :no_trailer => every stated: Totals { not is_chosen(reports, size, stated) }
    :agrees => is_chosen(reports, size, billed)
    :differs(gap) => any stated: Totals {
      is_chosen(reports, size, stated)
        and stated != billed
        and stated.calls == billed.calls + gap.calls
        and stated.seconds == billed.seconds + gap.seconds
    }
  }
}

// ---- What to ask for again ----

spec fn is_requested(requests: [Run], number: Int) -> Bool {
  any run in requests { run.first <= number <= run.last }
}

// Whether the runs rise, and no two of them overlap or touch.
spec fn are_apart(runs: [Run]) -> Bool {
  every j in 0..runs.size {
    every i in 0..j { runs[i].last + 1 < runs[j].first }
  }
}

spec fn casts_doubt(outcome: Outcome, number: Int) -> Bool {
  match outcome {
    :billed(_) => false
    :disputed(disputed) => number == disputed
    :missing(run) => run.first - 1 <= number <= run.last
  }
}

// If every number is billed, any of them could be why the trailer doesn't agree.
spec fn is_in_doubt(outcomes: [Outcome], number: Int) -> Bool {
  (any outcome in outcomes { casts_doubt(outcome, number) })
    or every outcome in outcomes { outcome is :billed(_) }
}

spec fn asks_fairly(reconciled: Reconciliation, first: Int, last: Int) -> Bool {
  Reconciliation { outcomes, comparison, requests, .. } = reconciled
  are_apart(requests) and every number: Int {
    is_requested(requests, number)
      == (comparison is not :agrees and first <= number <= last and is_in_doubt(outcomes, number))
  }
}

// ---- The order of the copies ----

// Another order may bill another appearance of the same version, with the same readable cause.
spec fn is_same_outcome(a: Outcome, b: Outcome) -> Bool {
  if a is :billed(one) and b is :billed(other) { is_alike(one.call, other.call) } else { a == b }
}

spec fn are_same_outcomes(a: [Outcome], b: [Outcome]) -> Bool {
  a.size == b.size and every i in 0..a.size { is_same_outcome(a[i], b[i]) }
}
