// Checks that a batch with no damage gives back just what was written.

import ./helpers { call, call_holding, element, header_bytes, hex, trailer_bytes }
import ./outlining { outline }
import ./records { Totals }
import ./salvager { Content, Piece, Report, salvage }
import ./writer { Padding, WrittenCall, WrittenPair }

// The bytes written so far, and the pieces that they should be read as.
type Batch { bytes: List<u8> = [], pieces: List<Piece> = [] }

fn Batch.add(edit self, bytes: [u8], content: Content) {
  if bytes.is_empty() { return }
  @pieces.push(Piece { start: @bytes.size, end: @bytes.size + bytes.size, content })
  @bytes.extend(bytes)
}

test "an undamaged batch gives back just what was written" (
  header: WrittenPair,
  calls: List<(WrittenCall, Padding)>,
  trailer: WrittenPair,
  padding: [Padding; 3],
) {
  var batch = Batch {}
  batch.add(padding[0].bytes(), :padding)
  batch.add(header.header_bytes(), header.header())
  batch.add(padding[1].bytes(), :padding)
  for (call, after) in calls {
    batch.add(call.bytes(), :call(call.expected()))
    batch.add(after.bytes(), :padding)
  }

  found = Totals { calls: calls.size, seconds: calls.sum(((call, _)) => call.expected().seconds) }
  truthful = trailer.stating(found)
  batch.add(truthful.trailer_bytes(), :trailer(found))
  batch.add(padding[2].bytes(), :padding)
  expect salvage(batch.bytes) == Report { pieces: batch.pieces, found, comparison: :agrees }
}

test "an undamaged trailer gives back its totals, whatever they are" (trailer: WrittenPair) {
  bytes = trailer.trailer_bytes()
  expect salvage(bytes).pieces == [Piece { start: 0, end: bytes.size, content: trailer.trailer() }]
}

// The rest are about the one exception, which is a record whose values spell another record. That's
// too rare to be drawn. The switch never writes one.

test "a call that holds a call can't be told from one that lost its end, so both are billed" {
  second = call(2)
  whole = call_holding(List.filled(second.size, u8(7)))
  expect whole[..whole.size - second.size] + second == call_holding(second)
  expect outline(call_holding(second)) == "call 1, not the start of a record, call 2"
}

test "a header or a trailer inside a call is a stray, or ends the batch, as any other would" {
  (inner, rest) = each(
    (header_bytes(), "a stray header, call 2"),
    (trailer_bytes(0, 0), "a stray trailer, call 2"),
    (trailer_bytes(1, 60), "trailer, comes after the trailer"),
  )

  expect outline(concat([header_bytes(), call_holding(inner), call(2)]))
    == "header, call 1, not the start of a record, {rest}"
}

test "a sequence number and a calling number can spell a trailer between them" {
  // The trailer is E3 0A, 8A 05 00 A3 08 84 03 and 8B 01 00. The calling number is #81000.
  parties = hex("A3 08 84 03 8B 01 00 85 01 21")
  timing = hex("A6 12 87 0A 20 27 01 06 09 30 15 2B 01 00 88 04 00 00 20 5C")
  outer = element(0xE2, concat([hex("82 06 00 E3 0A 8A 05 00"), parties, timing]))
  expect records.parse(outer, 0) succeeds
  expect outline(outer) == "another record begins inside this one, trailer, comes after the trailer"
}
