// Splits a batch of call records into what can be billed and what can't.

part rules, lemmas

// A panic would abort the loader. This covers the modules that are imported too.
must not panic

import ./layout
import ./records { Call, Header, Problem, Record, Totals }

pub type Content =
  | header(Header)
  | call(Call)
  | trailer(Totals)
  // Bytes of 00 or FF between records.
  | padding
  // The problem is the one at the range's first byte. The range may cover several records.
  | damaged(Problem)

// The bytes of a batch from `start` up to but not including `end`, and what they hold.
pub data Piece { start: Size, end: Size, content: Content }

// How the calls that were found compare with the trailer's totals.
pub type Comparison = no_trailer | agrees | differs(Difference)

// The trailer's totals minus those that were found. Either may be negative.
pub data Difference { calls: Int, seconds: Int }

pub data Report {
  // The whole batch, in order.
  pieces: List<Piece>,
  // The totals of the calls among the pieces.
  found: Totals,
  comparison: Comparison,
}

// Reads a batch. Any bytes are accepted, and the report keeps no pointer into them.
export fn salvage(batch: [u8]) -> Report {
  claim terminates

  // **Every byte** is in exactly one piece, and the pieces are in order.
  claim every at in 0..batch.size {
    result.pieces.count(piece => piece.start <= at < piece.end) == 1
  }

  claim is_tiling(result.pieces, batch.size)

  // **The layout.** Each record is valid and says what was returned, and damage ends only at one.
  claim every piece in result.pieces { holds_its_content(batch, piece) }

  // **Padding** between two records is one run, and is never called damage.
  claim has_padding_between_records(batch, result.pieces)

  // **No duration is filled in.** Each call's is read from the duration field of its own record.
  claim every piece in result.pieces {
    if piece.content is :call(call) {
      layout.has_duration(batch, piece.start, piece.end, call.seconds)
    }
  }

  // **Nothing is held up.** Within the batch, each believable record is a piece of its own.
  claim every piece in result.pieces { is_outside(piece) or hides_no_record(batch, piece) }
  claim ends_in_the_right_place(batch, result.pieces)

  // **No call is lost to a stray.** Each is returned, unless a trailer has ended the batch.
  claim every at in 0..batch.size {
    if is_believable_call(batch, at) {
      any piece in result.pieces { piece.start == at and piece.content is :call(_) }
        or any i, piece in result.pieces {
          piece.end <= at and ends_batch(batch, result.pieces[..i], piece.start)
        }
    }
  }

  // **Totals.** They agree only if the calls that are returned add up to the trailer's.
  claim result.found.calls == result.pieces.count(piece => piece.content is :call(_))
  claim result.found.seconds == result.pieces.sum(billed_seconds)
  claim is_fair_comparison(result.comparison, result.pieces, result.found)

  pieces = split(batch)
  proof padding_is_one_run(batch, pieces)
  found = add_up(pieces, batch.size)
  comparison = compare(pieces, found)
  Report { pieces, found, comparison }
}

// Returns a phrase for a log, such as "the duration is missing".
export fn describe(problem: Problem) -> Text { "{problem}" }

fn split(batch: [u8]) -> List<Piece> {
  claim is_tiling(result, batch.size)
  claim every byte in 0..batch.size { result.count(piece => piece.start <= byte < piece.end) == 1 }
  claim every piece in result { has_room(piece) and holds_its_content(batch, piece) }
  claim every piece in result { is_outside(piece) or hides_no_record(batch, piece) }
  claim ends_in_the_right_place(batch, result)

  var pieces = List<Piece>(), at: Size = 0, stage = Stage.no_record_yet
  while at < batch.size {
    decreases batch.size - at

    // The pieces so far cover exactly the bytes before `at`.
    invariant at <= batch.size and is_tiling(pieces, at)
    invariant every byte in 0..batch.size {
      pieces.count(each => each.start <= byte < each.end) == Int(byte < at)
    }

    invariant (stage is :closed) == any each in pieces { each.content is :trailer(_) }
    invariant (stage is not :no_record_yet) == any each in pieces { is_record(each) }

    piece = piece_at(batch, at)
    if outside_batch(stage, piece.content) is some(problem) {
      pieces.push(Piece { start: at, end: batch.size, content: :damaged(problem) })
      break
    }

    stage = stage_after(stage, piece.content)
    at = piece.end
    pieces.push(piece)
  }

  pieces
}

type Stage = no_record_yet | open | closed

// Calls beyond the end of a batch may be left over from an older file, and already billed.
table outside_batch(stage: Stage, next: Content) -> Problem? {
  _       | :padding   => none
  :closed | _          => some(:after_trailer)
  :open   | :header(_) => some(:another_batch)
  _       | _          => none
}

fn stage_after(stage: Stage, content: Content) -> Stage {
  match content {
    :header(_) | :call(_) => :open
    :trailer(_) => :closed
    :padding | :damaged(_) => stage
  }
}

fn piece_at(batch: [u8], start: Size) -> Piece {
  require start < batch.size
  claim result.start == start and start < result.end <= batch.size and has_room(result)
  claim holds_its_content(batch, result)
    and hides_no_record(batch, result)
    and not is_outside(result)

  if is_padding(batch[start]) {
    return Piece { start, end: end_of_padding(batch, start), content: :padding }
  }

  (record, end) = records.believable(batch, start) catch problem {
    // No length in the damage can be trusted, so the search tries every byte. It doesn't stop at
    // padding, since damaged fields have zeros too.
    next = records.find_believable(batch, start + 1)
    return Piece { start, end: next, content: :damaged(problem) }
  }

  content: Content = match record {
    :header(header) => :header(header)
    :call(call) => :call(call)
    :trailer(totals) => :trailer(totals)
  }

  Piece { start, end, content }
}

fn is_padding(byte: u8) -> Bool { byte == 0x00 or byte == 0xFF }

fn end_of_padding(batch: [u8], start: Size) -> Size {
  require start < batch.size

  for at in start + 1..batch.size {
    if not is_padding(batch[at]) { return at }
  }

  batch.size
}

fn add_up(pieces: [Piece], size: Size) -> Totals {
  proved require size <= 1 << 48, is_tiling(pieces, size), every piece in pieces { has_room(piece) }
  claim result.calls == pieces.count(piece => piece.content is :call(_))
  claim result.seconds == pieces.sum(billed_seconds)

  var totals = Totals { calls: 0, seconds: 0 }
  for i, piece in pieces {
    // No call lasts 30,000 seconds for each of its bytes, so the sum can't overflow.
    invariant totals.seconds <= 30_000 * if i == 0 { 0 } else { pieces[i - 1].end }

    if piece.content is :call(call) {
      totals.calls += 1
      totals.seconds += call.seconds
    }
  }

  totals
}

fn compare(pieces: [Piece], found: Totals) -> Comparison {
  claim is_fair_comparison(result, pieces, found)

  for piece in reverse pieces {
    :trailer(stated) = piece.content else continue
    if stated == found { return :agrees }
    calls = stated.calls - found.calls
    return :differs(Difference { calls, seconds: stated.seconds - found.seconds })
  }

  :no_trailer
}
