// Splits a batch of call records into what can be billed and what can't. The library's other job,
// reconciling the copies of a batch, is in reconciling.stet.

part rules, lemmas, piece_bound
part reconciling, reconciling_rules, reconciling_lemmas
part reconciling/versions, reconciling/causes, reconciling/trailers
part reconciling/bills, reconciling/fates, reconciling/outcomes, reconciling/requests

// A panic would abort the program that calls the library. This covers the imported modules too.
must not panic

import ./ber { Natural }
import ./layout
import ./packed { LocalTime, PhoneNumber, Seconds }
import ./poll { Lead, Poll, Vote }
import ./records { Call, Element, Header, Problem, Record, Totals }

pub type Content =
  | header(Header)
  | call(Call)
  | trailer(Totals)
  // Bytes of 00 or FF between records.
  | padding
  // The problem is the one at the range's first byte. The range may cover several records.
  | damaged(Problem)

// The bytes of a batch from `start` up to but not including `end`, and what they hold.
pub data Piece { start: Size, end: Size, content: Content }

// How the calls that were found compare with the trailer's totals.
pub type Comparison = no_trailer | agrees | differs(Difference)

// The trailer's totals minus those that were found. Either may be negative.
pub data Difference { calls: Int, seconds: Int }

pub data Report {
  // The whole batch, in order.
  pieces: List<Piece>,
  // The totals of the calls among the pieces.
  found: Totals,
  comparison: Comparison,
}

// Reads a batch. Any bytes are accepted, and the report keeps no pointer into them.
export fn salvage(batch: [u8]) -> Report {
  claim terminates
  claim never panics

  // **Every byte** is in exactly one piece, and the pieces are in order.
  claim every at in 0..batch.size {
    result.pieces.count(piece => piece.start <= at < piece.end) == 1
  }

  claim is_tiling(result.pieces, batch.size)

  // **The layout.** Each record is valid and says what was returned, and damage ends only at one.
  claim every piece in result.pieces { holds_its_content(batch, piece) }

  // **Padding** between two records is one run, and is never called damage.
  claim has_padding_between_records(batch, result.pieces)

  // **No duration is filled in.** Each call's is read from the duration field of its own record.
  claim every piece in result.pieces {
    if piece.content is :call(call) {
      layout.has_duration(batch, piece.start, piece.end, call.seconds)
    }
  }

  // **Nothing is held up.** Within the batch, each believable record begins a piece of its own.
  claim every piece in result.pieces { is_outside(piece) or hides_no_record(batch, piece) }
  claim ends_in_the_right_place(batch, result.pieces)

  // **No call is lost to a stray.** Each is returned, unless a trailer has ended the batch.
  claim every at in 0..batch.size { keeps_call(batch, result.pieces, at) }

  // **One batch.** There's at most one header, and one trailer to compare the totals with.
  claim result.pieces.count(piece => piece.content is :header(_)) <= 1
  claim result.pieces.count(piece => piece.content is :trailer(_)) <= 1

  // **Totals.** They agree only if the calls that are returned add up to the trailer's.
  claim result.found.calls == result.pieces.count(piece => piece.content is :call(_))
  claim result.found.seconds == result.pieces.sum(billed_seconds)
  claim is_fair_comparison(result.comparison, result.pieces, result.found)

  // **Memory.** The limit in README.md is worked out from this one. piece_bound.stet says why.
  claim result.pieces.size <= batch.size / 8 + 6

  (pieces, found) = split(batch)
  proof padding_is_one_run(batch, pieces)
  proof pieces_are_few(batch, pieces)
  prove every at in 0..batch.size { keeps_call(batch, pieces, at) } by {
    no_call_is_lost(batch, pieces, at)
  }

  comparison = compare(pieces, found)
  Report { pieces, found, comparison }
}

// Returns a phrase for a log, such as "the duration is missing".
export fn describe(problem: Problem) -> Text { "{problem}" }

// Returns the pieces, and the totals of the calls among them.
fn split(batch: [u8]) -> (List<Piece>, Totals) {
  claim is_tiling(result.0, batch.size)
  claim every byte in 0..batch.size {
    result.0.count(piece => piece.start <= byte < piece.end) == 1
  }

  claim every piece in result.0 { holds_its_content(batch, piece) }
  claim every piece in result.0 { is_outside(piece) or hides_no_record(batch, piece) }
  claim ends_in_the_right_place(batch, result.0)
  claim result.0.count(piece => piece.content is :header(_)) <= 1
  claim result.0.count(piece => piece.content is :trailer(_)) <= 1
  claim result.1.calls == result.0.count(piece => piece.content is :call(_))
  claim result.1.seconds == result.0.sum(billed_seconds)

  var pieces = List<Piece>(), at: Size = 0
  var stage = Stage.no_header_yet, found = Totals { calls: 0, seconds: 0 }
  while at < batch.size {
    decreases batch.size - at

    // The pieces so far cover exactly the bytes before `at`.
    invariant at <= batch.size and is_tiling(pieces, at)

    // So each of those bytes is in one piece, and no later byte is in any.
    invariant every byte in 0..batch.size {
      pieces.count(each => each.start <= byte < each.end) == Int(byte < at)
    }

    // No call lasts 30,000 seconds for each of its bytes, so the sum can't overflow.
    invariant found.calls <= at and found.seconds <= 30_000 * at

    invariant pieces.count(each => each.content is :trailer(_)) == Int(stage is :closed)
    invariant stage is :closed
      or pieces.count(each => each.content is :header(_)) == Int(stage is :has_header)

    piece = next_piece(batch, at, stage, found)
    prove can_follow(batch, pieces, piece)
    match piece.content {
      :header(_) => stage = :has_header
      :call(call) => found = Totals {
        calls: found.calls + 1,
        seconds: found.seconds + call.seconds,
      }
      :trailer(_) => stage = :closed
      :padding | :damaged(_) => {}
    }

    at = piece.end
    pieces.push(piece)
  }

  (pieces, found)
}

type Stage = no_header_yet | has_header | closed

// Returns the piece at `start`, which is damage if it has no place in the batch so far.
fn next_piece(batch: [u8], start: Size, stage: Stage, found: Totals) -> Piece {
  require start < batch.size

  piece = piece_at(batch, start)
  match piece.content {
    :padding => piece
    // Calls beyond the end of a batch may be left over from an older file, and already billed.
    _ if stage is :closed => Piece { start, end: batch.size, content: :damaged(:after_trailer) }
    :header(_) if stage is :has_header => damage_at(batch, start, :stray_header)
    :trailer(stated) if stated != found and batch_goes_on(batch, start + 1) =>
      damage_at(batch, start, :stray_trailer)
    else => piece
  }
}

// Whether the first believable record from `start` on is a call or a trailer.
fn batch_goes_on(batch: [u8], start: Size) -> Bool {
  spec first = layout.first_believable(batch, start)
  claim result == (first != batch.size and layout.header(batch, first, batch.size) is none)

  next = records.find_believable(batch, start)
  next < batch.size and batch[next] != Element.header.tag
}

fn piece_at(batch: [u8], start: Size) -> Piece {
  require start < batch.size
  claim result.start == start and start < result.end <= batch.size
  claim holds_its_content(batch, result)
    and hides_no_record(batch, result)
    and not is_outside(result)
    and not is_stray(result)

  if is_padding(batch[start]) {
    return Piece { start, end: end_of_padding(batch, start), content: :padding }
  }

  (record, end) = records.believable(batch, start) catch problem {
    return damage_at(batch, start, problem)
  }

  content: Content = match record {
    :header(header) => :header(header)
    :call(call) => :call(call)
    :trailer(totals) => :trailer(totals)
  }

  Piece { start, end, content }
}

// No length in the damage can be trusted, so the search tries every byte. It doesn't stop at
// padding, since damaged fields have zeros too.
fn damage_at(batch: [u8], start: Size, problem: Problem) -> Piece {
  require start < batch.size

  Piece { start, end: records.find_believable(batch, start + 1), content: :damaged(problem) }
}

fn is_padding(byte: u8) -> Bool { byte == 0x00 or byte == 0xFF }

fn end_of_padding(batch: [u8], start: Size) -> Size {
  require start < batch.size

  for at in start + 1..batch.size {
    if not is_padding(batch[at]) { return at }
  }

  batch.size
}

fn compare(pieces: [Piece], found: Totals) -> Comparison {
  claim is_fair_comparison(result, pieces, found)

  for piece in reverse pieces {
    if piece.content is :trailer(stated) { return compare_totals(stated, found) }
  }

  :no_trailer
}

fn compare_totals(stated: Totals, found: Totals) -> Comparison {
  if stated == found { return :agrees }
  :differs(Difference {
    calls: stated.calls - found.calls,
    seconds: stated.seconds - found.seconds,
  })
}
