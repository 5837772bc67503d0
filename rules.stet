// The terms that the claims on `salvage` are written in. None of this is compiled.

part of salvager

// Whether each piece has some bytes, and starts where the one before it ends, from 0 up to `end`.
spec fn is_tiling(pieces: [Piece], end: Int) -> Bool {
  if pieces.size == 0 { return end == 0 }
  pieces[0].start == 0
    and pieces[pieces.size - 1].end == end
    and (every piece in pieces { piece.start < piece.end <= end })
    and (every i in 1..pieces.size { pieces[i].start == pieces[i - 1].end })
}

// A record is what its own bytes validate as, and damage ends only where one does. Padding takes in
// the whole of its run, and damage never begins with it.
spec fn holds_its_content(batch: [u8], piece: Piece) -> Bool {
  if not piece.start < piece.end <= batch.size { return false }
  match piece.content {
    :header(header) => holds_record(batch, piece, :header(header))
    :call(call) => holds_record(batch, piece, :call(call))
    :trailer(totals) => holds_record(batch, piece, :trailer(totals))
    :padding => is_blank(batch, piece.start, piece.end) and not is_blank_at(batch, piece.end)
    :damaged(_) => not is_blank_at(batch, piece.start)
      and (piece.end == batch.size or layout.is_believable(batch, piece.end))
  }
}

spec fn holds_record(batch: [u8], piece: Piece, record: Record) -> Bool {
  layout.believed_end(batch, piece.start) == piece.end
    and layout.spells_record(batch, piece.start, record)
}

spec fn is_blank_at(batch: [u8], at: Int) -> Bool {
  0 <= at < batch.size and batch[at] is 0x00 | 0xFF
}

spec fn is_blank(batch: [u8], start: Int, end: Int) -> Bool {
  every at in start..end { is_blank_at(batch, at) }
}

// Wherever only 00 and FF lie between two records, they are one piece, which is padding.
spec fn has_padding_between_records(batch: [u8], pieces: [Piece]) -> Bool {
  every j, later in pieces {
    every i in 0..j {
      (start, end) = (pieces[i].end, later.start)
      if is_record(pieces[i]) and is_record(later) and start < end and is_blank(batch, start, end) {
        j == i + 2 and pieces[i + 1] == Piece { start, end, content: :padding }
      }
    }
  }
}

spec fn is_record(piece: Piece) -> Bool { piece.content is :header(_) | :call(_) | :trailer(_) }

spec fn is_stray(piece: Piece) -> Bool { piece.content is :damaged(:stray_header | :stray_trailer) }

spec fn is_outside(piece: Piece) -> Bool { piece.content is :damaged(:after_trailer) }

spec fn hides_no_record(batch: [u8], piece: Piece) -> Bool {
  every at in piece.start..piece.end {
    layout.is_believable(batch, at) == (at == piece.start and (is_record(piece) or is_stray(piece)))
  }
}

// A believable call at `at` is returned, or else comes after a trailer that ends the batch.
spec fn keeps_call(batch: [u8], pieces: [Piece], at: Int) -> Bool {
  if not layout.is_believable(batch, at) or layout.call(batch, at, batch.size) is none {
    return true
  }

  any piece in pieces { piece.start == at and piece.content is :call(_) }
    or any i, piece in pieces {
      piece.end <= at and ends_batch(batch, pieces[..i], piece.start)
    }
}

// Whether there's a believable trailer at `at`, and either its totals match the calls among the
// earlier pieces, or the next believable record is a header, or there is no next one.
spec fn ends_batch(batch: [u8], earlier: [Piece], at: Int) -> Bool {
  stated = layout.trailer(batch, at, batch.size) else return false
  calls = big_endian(layout.contents(batch, stated.first))
  seconds = big_endian(layout.contents(batch, stated.second))
  is_matched = calls == earlier.count(piece => piece.content is :call(_))
    and seconds == earlier.sum(billed_seconds)

  next = layout.first_believable(batch, at + 1)
  layout.is_believable(batch, at)
    and (is_matched or next == batch.size or layout.header(batch, next, batch.size) is not none)
}

spec fn ends_in_the_right_place(batch: [u8], pieces: [Piece]) -> Bool {
  every i, piece in pieces { can_follow(batch, pieces[..i], piece) }
}

// The first header is the batch's own, and so is the first trailer that ends it. Any others before
// that are strays. After it there's only padding, and one range that takes the rest of the input.
spec fn can_follow(batch: [u8], earlier: [Piece], piece: Piece) -> Bool {
  if earlier.count(each => each.content is :trailer(_)) > 0 {
    return piece.content is :padding or is_outside(piece) and piece.end == batch.size
  }

  has_header = earlier.count(each => each.content is :header(_)) > 0
  match piece.content {
    :header(_) => not has_header
    :damaged(:stray_header) =>
      has_header and layout.header(batch, piece.start, batch.size) is not none
    :trailer(_) => ends_batch(batch, earlier, piece.start)
    :damaged(:stray_trailer) => not ends_batch(batch, earlier, piece.start)
      and layout.trailer(batch, piece.start, batch.size) is not none
    :damaged(:after_trailer) => false
    :call(_) | :padding | :damaged(_) => true
  }
}

spec fn billed_seconds(piece: Piece) -> Int {
  if piece.content is :call(call) { call.seconds } else { 0 }
}

spec fn is_fair_comparison(comparison: Comparison, pieces: [Piece], found: Totals) -> Bool {
  match comparison {
    :no_trailer => every piece in pieces { piece.content is not :trailer(_) }
    :agrees => any piece in pieces { piece.content is :trailer(stated) and stated == found }
    :differs(gap) => any piece in pieces {
      piece.content is :trailer(stated)
        and stated != found
        and stated.calls == found.calls + gap.calls
        and stated.seconds == found.seconds + gap.seconds
    }
  }
}
