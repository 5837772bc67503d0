// The steps behind the claims on `reconcile`. None of this is compiled.

part of salvager

spec fn is_in_order(pieces: [Piece]) -> Bool {
  every j in 0..pieces.size {
    every i in 0..j { pieces[i].start < pieces[j].start }
  }
}

proof fn tiling_is_in_order(pieces: [Piece], end: Int) {
  require is_tiling(pieces, end)
  claim is_in_order(pieces)

  prove every j in 0..pieces.size {
    every i in 0..j { pieces[i].end <= pieces[j].start }
  }
}

proof fn same_version_fares_alike(reports: [Report], a: Call, b: Call) {
  require is_same_version(a, b)
  claim copies_with(reports, a) == copies_with(reports, b)
  claim wins(reports, a) == wins(reports, b)
}

proof fn fate_is_fair(
  range: Run,
  reports: [Report],
  verdicts: Map<Natural, Verdict>,
  i: Size,
  j: Size,
) {
  require is_settled(range, reports, verdicts)
  require i < reports.size, j < reports[i].pieces.size, is_in_order(reports[i].pieces)
  claim is_fair_fate(range, reports, i, j, fate(verdicts, i, reports[i].pieces[j]))

  :call(call) = reports[i].pieces[j].content else return
  prove has_version(reports[i].pieces, call)
  prove copies_with(reports, call) > 0
  prove is_given(reports, call.sequence)
  if verdicts.get(call.sequence) is some(:billed(bill)) {
    prove wins(reports, bill.call) and is_first_appearance(reports, bill)
    prove has_winner(reports, call.sequence)
    if is_same_version(bill.call, call) {
      same_version_fares_alike(reports, bill.call, call)
    } else {
      prove not wins(reports, call)
    }
  }
}
