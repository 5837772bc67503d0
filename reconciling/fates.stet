// Says what became of each call in each copy.

part of salvager

fn list_fates(range: Run, reports: [Report], bills: Map<Natural, Bill>) -> List<List<Fate?>> {
  proved require are_fair_bills(range, reports, bills)
  proved require every report in reports { is_in_order(report.pieces) }
  claim has_fair_fates(range, reports, result)

  prove every i, report in reports {
    every j, piece in report.pieces {
      is_fair_fate(range, reports, i, j, fate(range, bills, i, piece))
    }
  } by {
    fate_is_fair(range, reports, bills, i, j)
  }

  List.filled_by(reports.size, i => reports[i].pieces.map(piece => fate(range, bills, i, piece)))
}

inline fn fate(range: Run, bills: Map<Natural, Bill>, copy_index: Size, piece: Piece) -> Fate? {
  :call(call) = piece.content else return none
  if not range.has(call.sequence) { return :out_of_range }
  bill = bills.get(call.sequence) else return :disputed
  if bill.copy_index == copy_index and bill.start == piece.start { return :billed }
  if version_of(bill.call) == version_of(call) { :repeat } else { :outvoted }
}
