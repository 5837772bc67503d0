// A slow, plain reconciler, written from the rules. It starts from the pieces of each copy, calls
// none of the library's code, and walks the whole range, so that has to be small.

import ./records { Call, ReleaseCause, Totals }
import ./salvager {
  Bill, Comparison, Difference, Fate, Outcome, Piece, Reconciliation, Report, Run,
}

// Every call, by copy and then by byte.
fn appearances(reports: [Report]) -> List<Bill> {
  var all = List<Bill>()
  for copy_index, report in reports {
    for piece in report.pieces {
      if piece.content is :call(call) {
        all.push(Bill { call, copy_index, start: piece.start, end: piece.end })
      }
    }
  }

  all
}

fn is_same(a: Call, b: Call) -> Bool { Call { ..a, release_cause: b.release_cause } == b }

fn copies_with(all: [Bill], call: Call) -> Int {
  Set.of(all.filter(each => is_same(each.call, call)).map(each => each.copy_index)).size
}

// Picks one of the winning version's appearances. Every call that's `given` its number has a say.
fn with_settled_cause(given: [Bill], winning: [Bill]) -> Bill {
  var chosen = winning[0], most = 0
  for code in 1..=127 {
    cause: ReleaseCause = :code(u8(code))
    first = winning.first_where(each => each.call.release_cause == cause) else continue
    giving = given.filter(each => each.call.release_cause == cause)
    copies = Set.of(giving.map(each => each.copy_index)).size
    if copies > most {
      chosen = first
      most = copies
    }
  }

  chosen
}

fn outcome(all: [Bill], number: Int) -> Outcome {
  given = all.filter(each => each.call.sequence == number)
  most = given.map(each => copies_with(all, each.call)).max()
    else return :missing(Run { first: number, last: number })

  best = given.filter(each => copies_with(all, each.call) == most)
  if best.all(each => is_same(each.call, best[0].call)) {
    :billed(with_settled_cause(given, best))
  } else {
    :disputed(number)
  }
}

fn fate(first: Int, last: Int, all: [Bill], copy_index: Int, piece: Piece) -> Fate? {
  :call(call) = piece.content else return none
  if call.sequence < first or call.sequence > last { return :out_of_range }
  :billed(bill) = outcome(all, call.sequence) else return :disputed
  if not is_same(bill.call, call) { return :outvoted }
  if (bill.copy_index, bill.start) == (copy_index, piece.start) { :billed } else { :repeat }
}

fn comparison(size: Int, reports: [Report], billed: Totals) -> Comparison {
  var stated = List<Int>()
  for report in reports {
    for piece in report.pieces {
      if piece.content is :trailer(totals) and totals.calls == size { stated.push(totals.seconds) }
    }
  }

  most = stated.map(seconds => stated.count(each => each == seconds)).max()
  best = Set.of(stated.filter(seconds => stated.count(each => each == seconds) == most)).keys()
  [seconds] = best else return :no_trailer
  if size == billed.calls and seconds == billed.seconds { return :agrees }
  :differs(Difference { calls: size - billed.calls, seconds: seconds - billed.seconds })
}

fn requests(first: Int, last: Int, all: [Bill], compared: Comparison) -> List<Run> {
  if compared is :agrees { return [] }

  var wanted = Set<Int>()
  for number in first..=last {
    if outcome(all, number) is not :billed(_) { wanted.add(number) }
    if outcome(all, number) is :missing(_) and number > first { wanted.add(number - 1) }
  }

  if wanted.is_empty() { return [Run { first, last }] }
  starts = wanted.keys().filter(number => not wanted.has(number - 1)).sorted()
  ends = wanted.keys().filter(number => not wanted.has(number + 1)).sorted()
  List.filled_by(starts.size, i => Run { first: starts[i], last: ends[i] })
}

pub fn reconciled(first: Int, last: Int, reports: [Report]) -> Reconciliation {
  all = appearances(reports)
  var outcomes = List<Outcome>(), billed = Totals { calls: 0, seconds: 0 }
  for number in first..=last {
    next = outcome(all, number)
    if next is :missing(_) and outcomes.last() is some(:missing(run)) {
      outcomes[outcomes.size - 1] = :missing(Run { first: run.first, last: number })
    } else {
      outcomes.push(next)
    }

    if next is :billed(bill) {
      billed = Totals { calls: billed.calls + 1, seconds: billed.seconds + bill.call.seconds }
    }
  }

  fates = List.filled_by(
    reports.size,
    i => reports[i].pieces.map(piece => fate(first, last, all, i, piece)),
  )
  compared = comparison(last - first + 1, reports, billed)
  Reconciliation {
    reports: copy reports,
    fates,
    outcomes,
    billed,
    comparison: compared,
    requests: requests(first, last, all, compared),
  }
}
