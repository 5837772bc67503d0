// The steps that take the claims on `split` to those on `salvage`. None of this is compiled.

part of salvager

proof fn padding_is_one_run(batch: [u8], pieces: [Piece]) {
  require is_tiling(pieces, batch.size), every piece in pieces { holds_its_content(batch, piece) }
  claim has_padding_between_records(batch, pieces)

  prove every j in 0..pieces.size {
    every i in 0..j { pieces[i].end <= pieces[j].start }
  }

  prove every piece in pieces {
    (piece.content is :padding) == is_blank_at(batch, piece.start)
  }

  prove every j in 0..pieces.size {
    every i in 0..j {
      if is_record(pieces[j])
          and pieces[i].end < pieces[j].start
          and is_blank(batch, pieces[i].end, pieces[j].start) {
        i + 1 < j
          and pieces[i + 1].content is :padding
          and pieces[i + 1].end == pieces[j].start
          and j == i + 2
      }
    }
  }
}
