// The steps that take the claims on `split` to those on `salvage`. None of this is compiled.

part of salvager

proof fn padding_is_one_run(batch: [u8], pieces: [Piece]) {
  require is_tiling(pieces, batch.size), every piece in pieces { holds_its_content(batch, piece) }
  claim has_padding_between_records(batch, pieces)

  // The piece after the first record begins blank, so it's padding, and runs up to the second.
  prove every j in 0..pieces.size {
    every i in 0..j { pieces[i].end <= pieces[j].start }
  }

  prove every piece in pieces {
    (piece.content is :padding) == is_blank_at(batch, piece.start)
  }
}
