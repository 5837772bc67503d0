// Why a report has at most `batch.size / 8 + 6` pieces. None of this is compiled.
//
// A piece that begins with a believable record is that record or a stray, and has at least 8 bytes.
// The other pieces lie in gaps. A gap has at most 2, padding and then damage, which may be a byte
// each. It comes at the start or after a record that's returned, since a stray's damaged range
// takes in what follows it.
//
// So let each 8 bytes pay for a piece. A header, a trailer or a stray pays for itself. A call has
// at least 33 bytes, so it pays for itself and the gap after it. That leaves three gaps unpaid: at
// the start, after the one header and after the one trailer. Those are the 6.

part of salvager

// A tag and a length, and two fields that each have a tag, a length and one byte.
const min_record_size = 8

// Its own tag and length and those of its two groups take 6 bytes. The sequence number and the
// phone numbers take 3 each, the start time 12 and the duration 6.
const min_call_size = 33

const max_gap_pieces = 2

proof fn pieces_are_few(batch: [u8], pieces: [Piece]) {
  require is_split_of(batch, pieces)
  require pieces.count(piece => piece.content is :header(_)) <= 1
  require pieces.count(piece => piece.content is :trailer(_)) <= 1
  claim pieces.size <= batch.size / min_record_size + 3 * max_gap_pieces

  if pieces.size > 0 { paid_up_to(batch, pieces, pieces.size - 1) }
}

// What the argument needs of the claims on `salvage`.
spec fn is_split_of(batch: [u8], pieces: [Piece]) -> Bool {
  is_tiling(pieces, batch.size)
    and (every piece in pieces { holds_its_content(batch, piece) })
    and (every piece in pieces { is_outside(piece) or hides_no_record(batch, piece) })
    and ends_in_the_right_place(batch, pieces)
}

// The pieces up to and including piece `i`, and those that its gap may still have, are paid for by
// the bytes so far, apart from the unpaid gaps.
proof fn paid_up_to(batch: [u8], pieces: [Piece], i: Int) {
  require is_split_of(batch, pieces), 0 <= i < pieces.size
  decreases i
  claim i + 1 + gap_pieces_after(pieces[i])
    <= pieces[i].end / min_record_size + unpaid_gaps(pieces[..i + 1]) * max_gap_pieces

  if i > 0 { paid_up_to(batch, pieces, i - 1) }
  if is_record(pieces[i]) or is_stray(pieces[i]) {
    record_is_long_enough(batch, pieces[i])
  } else if i > 0 {
    // A piece of a gap was paid for before the gap began.
    gap_runs_out(batch, pieces, i)
  }
}

// The most pieces of a gap that can come next.
spec fn gap_pieces_after(piece: Piece) -> Int {
  match piece.content {
    :header(_) | :call(_) | :trailer(_) => max_gap_pieces
    :padding => 1
    :damaged(_) => 0
  }
}

spec fn unpaid_gaps(pieces: [Piece]) -> Int {
  1
    + pieces.count(piece => piece.content is :header(_))
    + pieces.count(piece => piece.content is :trailer(_))
}

// Padding takes in the whole of its run, and damage ends only at a believable record.
proof fn gap_runs_out(batch: [u8], pieces: [Piece], i: Int) {
  require is_split_of(batch, pieces), 0 < i < pieces.size
  require not is_record(pieces[i]), not is_stray(pieces[i])
  claim gap_pieces_after(pieces[i]) < gap_pieces_after(pieces[i - 1])

  prove can_follow(batch, pieces[..i], pieces[i])
  prove can_follow(batch, pieces[..i - 1], pieces[i - 1])
}

// A stray ends only at another believable record, which can't begin inside its own.
proof fn record_is_long_enough(batch: [u8], piece: Piece) {
  require holds_its_content(batch, piece), hides_no_record(batch, piece)
  require is_record(piece) or is_stray(piece)
  claim piece.end - piece.start >= min_record_size
  claim if piece.content is :call(_) { piece.end - piece.start >= min_call_size }

  layout_has_least_sizes(batch, piece.start)
}

proof fn layout_has_least_sizes(batch: [u8], at: Int) {
  claim if layout.required_end(batch, at) is some(end) {
    at + min_record_size <= end
      and layout.record_end(batch, at) is some(whole)
      and end <= whole <= batch.size
  }

  claim if layout.call(batch, at, batch.size) is some(call) {
    at + min_call_size <= call.timing.end
  }
}
