// The steps that take the claims on `split` to those on `salvage`. None of this is compiled.

part of salvager

// Whether each piece has some bytes, and they all come before those of any later piece.
spec fn is_in_order(pieces: [Piece]) -> Bool {
  every j in 0..pieces.size {
    every i in 0..j { pieces[i].start < pieces[i].end <= pieces[j].start }
  }
}

proof fn tiling_is_in_order(pieces: [Piece], end: Int) {
  require is_tiling(pieces, end)
  claim is_in_order(pieces)
}

proof fn padding_is_one_run(batch: [u8], pieces: [Piece]) {
  require is_tiling(pieces, batch.size), every piece in pieces { holds_its_content(batch, piece) }
  claim has_padding_between_records(batch, pieces)

  // The piece after the first record begins blank, so it's padding, and runs up to the second.
  tiling_is_in_order(pieces, batch.size)
  prove every piece in pieces {
    (piece.content is :padding) == is_blank_at(batch, piece.start)
  }
}

proof fn no_call_is_lost(batch: [u8], pieces: [Piece], at: Int) {
  require is_tiling(pieces, batch.size), pieces.count(piece => piece.start <= at < piece.end) == 1
  require every piece in pieces { holds_its_content(batch, piece) }
  require every piece in pieces { is_outside(piece) or hides_no_record(batch, piece) }
  require ends_in_the_right_place(batch, pieces)
  claim keeps_call(batch, pieces, at)

  // The piece that holds the call's first byte is that call, unless it comes after a trailer.
  i = pieces.find_where(piece => piece.start <= at < piece.end) else return
  prove can_follow(batch, pieces[..i], pieces[i])
  if pieces[..i].find_where(piece => piece.content is :trailer(_)) is some(first) {
    prove can_follow(batch, pieces[..first], pieces[first])
    prove pieces[..first].count(piece => piece.content is :trailer(_)) == 0
    prove pieces[first].end <= at
    prove ends_batch(batch, pieces[..first], pieces[first].start)
  }
}
