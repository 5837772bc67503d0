// Reads one record and validates its fields. README.md has the layout.

import ./ber { Natural, Reader }
import ./layout
import ./packed { LocalTime, PhoneNumber, Seconds }

// The parts of the layout. No two share a tag, so one can't pass for another after a bad length.
// A record's tag begins with E, which isn't a digit, so no number that's dialed can spell a record.
pub table Element | tag: u8 | title: Str {
  header          | 0xE1    | "header"
  switch_id       | 0x80    | "switch id"
  batch_number    | 0x81    | "batch number"
  call            | 0xE2    | "call record"
  sequence        | 0x82    | "sequence number"
  parties         | 0xA3    | "parties group"
  calling         | 0x84    | "calling number"
  called          | 0x85    | "called number"
  timing          | 0xA6    | "timing group"
  start_time      | 0x87    | "start time"
  duration        | 0x88    | "duration"
  release_cause   | 0x89    | "release cause"
  trailer         | 0xE3    | "trailer"
  call_count      | 0x8A    | "call count"
  total_seconds   | 0x8B    | "total seconds"
  vendor_field    | 0x90    | "vendor field"
}

const last_vendor_tag: u8 = 0x9E

// This keeps a record far below E100 bytes (in hex), where its own length could read as the tag and
// length of another record.
const max_vendor_field_size = 255

// Why some bytes couldn't be billed from.
pub type Problem =
  | not_a_record
  // The element's length is malformed, or runs past the batch or the element that holds it.
  | bad_length(Element)
  // The element doesn't end after its last field.
  | bad_end(Element)
  | missing(Element)
  | invalid(Element)
  // The record validates, but so does one that begins inside it, and not in a call's optional
  // fields.
  | overlaps_next
  // This covers the rest of the input, which can be passed in again as a batch of its own.
  | after_trailer
  // A believable header that comes after the batch's own.
  | stray_header
  // A believable trailer that doesn't end the batch.
  | stray_trailer

Problem is Shown {
  fn text(self) -> Text {
    match self {
      :not_a_record => "not the start of a record"
      :bad_length(element) => "the {element.title} has a bad length or is cut short"
      :bad_end(element) => "the {element.title} doesn't end where it should"
      :missing(element) => "the {element.title} is missing"
      :invalid(element) => "the {element.title} is invalid"
      :overlaps_next => "another record begins inside this one"
      :after_trailer => "comes after the trailer"
      :stray_header => "a stray header"
      :stray_trailer => "a stray trailer"
    }
  }
}

pub data Header { switch_id: Natural, batch_number: Natural }

// Why a call ended, as a code from 1 to 127. It's optional, so a bad one doesn't hold up the call.
pub type ReleaseCause = absent | code(u8) | unreadable

pub data Call {
  sequence: Natural,
  calling: PhoneNumber,
  called: PhoneNumber,
  start_time: LocalTime,
  seconds: Seconds,
  release_cause: ReleaseCause,
}

// A number of calls, and the sum of their durations.
pub data Totals { calls: Natural, seconds: Natural }

pub type Record = header(Header) | call(Call) | trailer(Totals)

// A record that validates. A call's optional fields run from `required_end` to `end`. In a header
// or a trailer, the two are the same.
pub data Parsed { record: Record, required_end: Size, end: Size }

// Returns the record that begins at `start` and where it ends, if it can be believed. One that has
// lost bytes, or has too long a length, can still validate by taking in what follows it. The record
// that follows is then the one to believe. But a call that shares only optional fields with it is
// billable too, and may be intact, so it's returned without those bytes.
pub fn believable(batch: [u8], start: Size) -> (Record, Size) fails Problem {
  require start < batch.size
  claim succeeds == layout.is_believable(batch, start)
  claim if succeeds {
    result.0 == parse(batch, start).record and layout.believed_end(batch, start) == result.1
  }

  claim never fails :after_trailer | :stray_header | :stray_trailer

  Parsed { record, required_end, end } = parse(batch, start)
  for at in start + 1..end {
    if not is_record_tag(batch[at]) { continue }
    _ = parse(batch, at) catch _ { continue }
    if at < required_end { fail :overlaps_next }
    return (record, required_end)
  }

  (record, end)
}

// Returns where the first believable record from `start` on begins, or else the batch's size.
pub fn find_believable(batch: [u8], start: Size) -> Size {
  claim result == layout.first_believable(batch, start)
  claim result == batch.size or start <= result and layout.is_believable(batch, result)
  claim every at in start..result { not layout.is_believable(batch, at) }

  for at in start..batch.size {
    invariant layout.first_believable(batch, at) == layout.first_believable(batch, start)

    if not is_record_tag(batch[at]) { continue }
    _ = believable(batch, at) catch _ { continue }
    return at
  }

  batch.size
}

// This rules out most positions far more cheaply than `parse` does.
fn is_record_tag(byte: u8) -> Bool { Element.header.tag <= byte <= Element.trailer.tag }

// Returns the record that begins at `start`, if its required fields all validate.
pub fn parse(batch: [u8], start: Size) -> Parsed fails Problem {
  require start < batch.size
  claim succeeds == (layout.record_end(batch, start) is not none)
  claim if succeeds {
    layout.record_end(batch, start) == result.end
      and layout.required_end(batch, start) == result.required_end
      and layout.spells_record(batch, start, result.record)
  }

  claim if succeeds { start < result.required_end <= result.end <= batch.size }
  claim if succeeds and result.record is :call(call) {
    layout.has_duration(batch, start, result.required_end, call.seconds)
  }

  claim if succeeds { is_record_tag(batch[start]) }
  claim never fails :after_trailer | :stray_header | :stray_trailer

  var reader = Reader.new(batch, start)
  if reader.has_next(Element.call.tag) {
    (call, required_end) = read_call(edit reader)
    return Parsed { record: :call(call), required_end, end: reader.at }
  }

  record: Record = if reader.has_next(Element.header.tag) {
    :header(read_header(edit reader))
  } else if reader.has_next(Element.trailer.tag) {
    :trailer(read_trailer(edit reader))
  } else {
    fail :not_a_record
  }

  Parsed { record, required_end: reader.at, end: reader.at }
}

fn read_header(edit reader: Reader) -> Header fails Problem {
  spec wanted = layout.header(old reader.bytes, old reader.at, old reader.limit)
  claim succeeds == (wanted is not none)
  claim if succeeds and wanted is some(found) {
    reader.at == found.end and layout.spells_header(reader.bytes, found, result)
  }

  claim never fails :after_trailer | :stray_header | :stray_trailer

  var fields = enter(reader, :header)
  switch_id = read_natural(edit fields, :switch_id)
  batch_number = read_natural(edit fields, :batch_number)
  skip_vendor_fields(edit fields)
  leave(edit reader, fields, :header)
  Header { switch_id, batch_number }
}

fn read_trailer(edit reader: Reader) -> Totals fails Problem {
  spec wanted = layout.trailer(old reader.bytes, old reader.at, old reader.limit)
  claim succeeds == (wanted is not none)
  claim if succeeds and wanted is some(found) {
    reader.at == found.end and layout.spells_trailer(reader.bytes, found, result)
  }

  claim never fails :after_trailer | :stray_header | :stray_trailer

  var fields = enter(reader, :trailer)
  calls = read_natural(edit fields, :call_count)
  seconds = read_natural(edit fields, :total_seconds)
  skip_vendor_fields(edit fields)
  leave(edit reader, fields, :trailer)
  Totals { calls, seconds }
}

// Returns the call, and where its required fields end.
fn read_call(edit reader: Reader) -> (Call, Size) fails Problem {
  spec wanted = layout.call(old reader.bytes, old reader.at, old reader.limit)
  claim succeeds == (wanted is not none)
  claim if succeeds and wanted is some(found) {
    reader.at == found.end
      and layout.spells_call(reader.bytes, found, result.0)
      and result.1 == found.timing.end
  }

  claim never fails :after_trailer | :stray_header | :stray_trailer

  var fields = enter(reader, :call)
  sequence = read_natural(edit fields, :sequence)
  (calling, called) = read_parties(edit fields)
  (start_time, seconds) = read_timing(edit fields)
  required_end = fields.at
  release_cause = read_release_cause(edit fields)
  skip_vendor_fields(edit fields)
  leave(edit reader, fields, :call)
  (Call { sequence, calling, called, start_time, seconds, release_cause }, required_end)
}

fn read_parties(edit reader: Reader) -> (PhoneNumber, PhoneNumber) fails Problem {
  spec wanted = layout.parties(old reader.bytes, old reader.at, old reader.limit)
  claim succeeds == (wanted is not none)
  claim if succeeds and wanted is some(found) {
    reader.at == found.end
      and layout.spells_phone_number(layout.contents(reader.bytes, found.first), result.0)
      and layout.spells_phone_number(layout.contents(reader.bytes, found.second), result.1)
  }

  var fields = enter(reader, :parties)
  calling = packed.phone_number(read_field(edit fields, :calling)) else fail :invalid(:calling)
  called = packed.phone_number(read_field(edit fields, :called)) else fail :invalid(:called)
  leave(edit reader, fields, :parties)
  (calling, called)
}

fn read_timing(edit reader: Reader) -> (LocalTime, Seconds) fails Problem {
  spec wanted = layout.timing(old reader.bytes, old reader.at, old reader.limit)
  claim succeeds == (wanted is not none)
  claim if succeeds and wanted is some(found) {
    reader.at == found.end
      and layout.spells_time(layout.contents(reader.bytes, found.first), result.0)
      and layout.spells_duration(layout.contents(reader.bytes, found.second), result.1)
  }

  var fields = enter(reader, :timing)
  start = packed.local_time(read_field(edit fields, :start_time)) else fail :invalid(:start_time)
  seconds = packed.duration(read_field(edit fields, :duration)) else fail :invalid(:duration)
  leave(edit reader, fields, :timing)
  (start, seconds)
}

fn read_release_cause(edit reader: Reader) -> ReleaseCause fails Problem {
  spec wanted = layout.cause_end(old reader.bytes, old reader.at, old reader.limit)
  claim succeeds == (wanted is not none)
  claim if succeeds and wanted is some(found) {
    reader.at == found
      and layout.spells_cause(
        reader.bytes,
        layout.field(reader.bytes, 0x89, old reader.at, reader.limit),
        result,
      )
  }

  if not reader.has_next(Element.release_cause.tag) { return :absent }
  code = ber.natural(read_field(edit reader, :release_cause)) else return :unreadable
  if 1 <= code <= 127 { :code(u8(code)) } else { :unreadable }
}

// Each tag comes at most once, so trying a position takes a bounded time, whatever follows it. That
// keeps a search through damage linear.
fn skip_vendor_fields(edit reader: Reader) fails Problem {
  spec wanted = layout.vendor_end(old reader.bytes, 0x90, old reader.at, old reader.limit)
  claim succeeds == (wanted is not none)
  claim if succeeds and wanted is some(found) { reader.at == found }

  for tag in Element.vendor_field.tag..=last_vendor_tag {
    // The fields that are left end where all of them do, or are bad if any is.
    invariant layout.vendor_end(reader.bytes, tag, reader.at, reader.limit) == wanted

    if not reader.has_next(tag) { continue }
    contents = reader.primitive() else fail :bad_length(:vendor_field)
    if contents.size > max_vendor_field_size { fail :bad_length(:vendor_field) }
  }
}

fn read_natural(edit reader: Reader, element: Element) -> Natural fails Problem {
  spec wanted = layout.integer(old reader.bytes, element.tag, old reader.at, old reader.limit)
  claim succeeds == (wanted is not none)
  claim if succeeds and wanted is some(found) {
    reader.at == found.end and result == big_endian(layout.contents(reader.bytes, found))
  }

  ber.natural(read_field(edit reader, element)) else fail :invalid(element)
}

fn read_field(edit reader: Reader, element: Element) -> [u8] fails Problem {
  spec wanted = layout.field(old reader.bytes, element.tag, old reader.at, old reader.limit)
  claim succeeds == (wanted is not none)
  claim if succeeds and wanted is some(found) {
    reader.at == found.end and result == layout.contents(reader.bytes, found)
  }

  if not reader.has_next(element.tag) { fail :missing(element) }
  reader.primitive() else fail :bad_length(element)
}

fn enter(reader: Reader, element: Element) -> Reader fails Problem {
  if not reader.has_next(element.tag) { fail :missing(element) }
  reader.enter() else fail :bad_length(element)
}

fn leave(edit reader: Reader, fields: Reader, element: Element) fails Problem {
  require fields.limit <= reader.limit

  if not reader.leave(fields) { fail :bad_end(element) }
}
