// Damages batches, and checks the library against the model and against what was written.

import ./helpers { Form, call_bytes, call_holding, header_bytes, hex, trailer_bytes }
import ./model
import ./packed { PhoneNumber, Seconds }
import ./records { Call }
import ./salvager { Content, salvage }
import ./writer { Padding, WrittenCall, WrittenPair }

fn digits(number: PhoneNumber) -> Text { number.digits[..number.size].utf8_lossy() }

fn call_line(call: Call) -> Text {
  cause: Text = if call.release_cause is :code(code) { "{code}" } else { "{call.release_cause}" }
  start = "{call.start_time.unix_seconds} {call.start_time.utc_offset_minutes}"
  "call {call.sequence} {digits(call.calling)} {digits(call.called)} {start} {call.seconds} {cause}"
}

fn line(content: Content) -> Text {
  match content {
    :header(header) => "header {header.switch_id} {header.batch_number}"
    :call(call) => call_line(call)
    :trailer(totals) => "trailer {totals.calls} {totals.seconds}"
    :padding => "padding"
    :damaged(problem) if problem is :after_trailer | :stray_header | :stray_trailer => "{problem}"
    :damaged(_) => "damaged"
  }
}

fn expect_model_agrees(batch: [u8]) {
  found =
    salvage(batch).pieces.map(piece => (Int(piece.start), Int(piece.end), line(piece.content)))
  expect found == model.pieces(batch)
}

data Written { call: WrittenCall, padding: Padding }
type Calls = List<Written> where it.size <= 6

fn Written.bytes(self) -> List<u8> { @call.bytes() + @padding.bytes() }

type Kind = overwrite | delete | insert | repeat
data Fault { kind: Kind, place: u16, size: u8, value: u8 }

fn Fault.apply(self, bytes: [u8]) -> List<u8> {
  // This spreads out the small places that are favored.
  start = Int(@place) * 37 % (bytes.size + 1)
  end = min(start + 1 + @size % 64, bytes.size)
  middle = match @kind {
    :overwrite => List.filled(end - start, @value)
    :delete => List<u8>()
    :insert => concat([[@value], bytes[start..end]])
    :repeat => bytes[start..end] + bytes[start..end]
  }

  concat([bytes[..start], middle, bytes[end..]])
}

test "a damaged batch is read as the model reads it" (
  header: WrittenPair,
  calls: Calls,
  trailer: WrittenPair,
  faults: List<Fault>,
) {
  set_time_limit(120s)
  var batch = header.header_bytes() + calls.flat_map(call => call.bytes()) + trailer.trailer_bytes()
  expect_model_agrees(batch)
  for fault in faults.first_items(6) {
    batch = fault.apply(batch)
    expect_model_agrees(batch)
  }
}

test "a batch with any one bit flipped, or any one byte lost, is read as the model reads it" {
  set_time_limit(120s)
  form = each(Form.all)
  batch = concat([
    header_bytes(form),
    call_bytes(1, 3599, form, cause: 16, extra: "93 02 E2 00 9E 00"),
    call_bytes(2, 0),
    trailer_bytes(2, 3599, form),
  ])

  for at in 0..batch.size {
    expect_model_agrees(batch[..at] + batch[at + 1..])
    for bit in 0..8 {
      expect_model_agrees(concat([batch[..at], [batch[at] ^ (u8(1) << bit)], batch[at + 1..]]))
    }
  }
}

// A part of a file in which batches have been mixed up. A trailer's totals are near those of the
// calls before it, since ones that were drawn freely would never match.
type Part = header | call(Seconds) | trailer(Miss, Miss) | padding | noise
type Miss = Int where -1 <= it <= 1
type Setting = alone | cut_short | inside_a_call
type Jumble = List<(Part, Setting)> where it.size <= 16

test "headers, calls and trailers in any order are read as the model reads them" (jumble: Jumble) {
  var batch = List<u8>(), durations = List<Int>()
  for (part, setting) in jumble {
    if setting is :inside_a_call { durations.push(60) }

    bytes = match part {
      :header => header_bytes()
      :call(seconds) => call_bytes(durations.size, seconds)
      :trailer(calls, seconds) =>
        trailer_bytes((durations.size + calls).abs(), (durations.sum() + seconds).abs())
      :padding => hex("00 FF")
      :noise => hex("42 E3")
    }

    batch += match setting {
      :alone => bytes
      :cut_short => copy bytes[..bytes.size - 1]
      :inside_a_call => call_holding(bytes, sequence: 0)
    }

    if part is :call(seconds) and setting is not :cut_short { durations.push(seconds) }
  }

  expect_model_agrees(batch)
}

test "damage to one call costs no other" (
  first: Written,
  second: Written,
  third: Written,
  fault: Fault,
) {
  pieces = salvage(concat([first.bytes(), fault.apply(second.bytes()), third.bytes()])).pieces
  expect pieces[0].content == :call(first.call.expected())

  last = try pieces.last_where(piece => piece.content is not :padding)
  expect last.content == :call(third.call.expected())
}

// Either the call is intact and the next record lost its start, or the call lost its end and the
// next record is intact. The bytes are the same, so both have to be returned.
test "a call and the next record are both returned, however many bytes they share" (
  first: WrittenCall,
  second: WrittenCall,
  trailer: WrittenPair,
  size: u8,
) {
  (next, content) = each(
    (second.bytes(), Content.call(second.expected())),
    (trailer.trailer_bytes(), trailer.trailer()),
  )

  shared = min(Int(size), next.size)
  call = first.bytes_ending_in(next[..shared])
  pieces = salvage(call + next[shared..]).pieces
  expect pieces[0].content == :call(first.expected())
  if call.ends_with(next[..shared]) { expect pieces[pieces.size - 1].content == content }
}

test "a call whose end was lost or wiped is never billed for another duration" (written: Written) {
  set_time_limit(120s)
  record = written.bytes()
  for size in 0..record.size {
    lost = record.size - size
    for filling in [List<u8>(), List.filled(lost, u8(0)), List.filled(lost, u8(0xFF))] {
      for piece in salvage(concat([record[..size], filling, record])).pieces {
        if piece.content is :call(call) { expect call.seconds == written.call.expected().seconds }
      }
    }
  }
}
