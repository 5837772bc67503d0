// Says what became of each call in each copy.

part of salvager

fn list_fates(range: Run, reports: [Report], verdicts: Map<Natural, Verdict>) -> List<List<Fate?>> {
  proved require is_settled(range, reports, verdicts)
  proved require every report in reports { is_in_order(report.pieces) }
  claim has_fair_fates(range, reports, result)

  prove every i, report in reports {
    every j, piece in report.pieces { is_fair_fate(range, reports, i, j, fate(verdicts, i, piece)) }
  } by {
    fate_is_fair(range, reports, verdicts, i, j)
  }

  List.filled_by(reports.size, i => reports[i].pieces.map(piece => fate(verdicts, i, piece)))
}

fn fate(verdicts: Map<Natural, Verdict>, copy_index: Size, piece: Piece) -> Fate? {
  :call(call) = piece.content else return none
  verdict = verdicts.get(call.sequence) else return :out_of_range
  match verdict {
    :disputed => :disputed
    :billed(bill) if bill.copy_index == copy_index and bill.start == piece.start => :billed
    :billed(bill) if version_of(bill.call) == version_of(call) => :repeat
    :billed(_) => :outvoted
  }
}
