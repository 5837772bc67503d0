// The layout in README.md, in terms that claims can use. None of this is compiled. It's what the
// code is proved against, so it calls none of the library's functions, and uses none of its
// constants. Keep it that way, or one slip would change both.

import time
import ./records { Call, Header, Record, ReleaseCause, Totals }
import ./packed { LocalTime, PhoneNumber }

// ---- Values ----

// An integer's value is `big_endian(bytes)`.
pub spec fn is_integer(bytes: [u8]) -> Bool { 1 <= bytes.size <= 8 and bytes[0] < 0x80 }

// Half `i` of a phone number, counting the low half of each byte first.
spec fn key(bytes: [u8], i: Int) -> Int {
  byte = bytes.get(i / 2) else return 0xF
  if i % 2 == 0 { byte % 16 } else { byte / 16 }
}

spec fn key_count(bytes: [u8]) -> Int {
  halves = 2 * bytes.size
  if key(bytes, halves - 1) == 0xF { halves - 1 } else { halves }
}

spec fn key_label(value: Int) -> Int {
  if value == 0xA { '*' } else if value == 0xB { '#' } else { '0' + value }
}

pub spec fn is_phone_number(bytes: [u8]) -> Bool {
  1 <= key_count(bytes) <= 20 and every i in 0..key_count(bytes) { key(bytes, i) <= 0xB }
}

// The rest of `digits` is zero, so two numbers that read the same are equal.
pub spec fn spells_phone_number(bytes: [u8], number: PhoneNumber) -> Bool {
  number.size == key_count(bytes)
    and (every i in 0..number.size { number.digits[i] == key_label(key(bytes, i)) })
    and every i in number.size..=20 { number.digits[i] == 0 }
}

spec fn is_decimal(byte: u8) -> Bool { byte / 16 <= 9 and byte % 16 <= 9 }

spec fn decimal(byte: u8) -> Int { byte / 16 * 10 + byte % 16 }

// The time that these bytes spell, as its seconds since 1970 in UTC and its zone's minutes.
spec fn time_in(bytes: [u8]) -> (Int, Int)? {
  [century, year, month, day, hour, minute, second, sign, zone_hours, zone_minutes] =
    bytes else return none

  if not every i in 0..10 { i == 7 or is_decimal(bytes[i]) } { return none }
  if hour > 0x23 or minute > 0x59 or second > 0x59 or sign is not '+' | '-' { return none }
  if zone_minutes > 0x59 or decimal(zone_hours) * 100 + decimal(zone_minutes) > 1400 { return none }

  date = try time.Date.of(decimal(century) * 100 + decimal(year), decimal(month), decimal(day))
  zone = (decimal(zone_hours) * 60 + decimal(zone_minutes)) * if sign == '-' { -1 } else { 1 }
  minutes = (date.day_number() * 24 + decimal(hour)) * 60 + decimal(minute) - zone
  (minutes * 60 + decimal(second), zone)
}

pub spec fn is_time(bytes: [u8]) -> Bool { time_in(bytes) is not none }

pub spec fn spells_time(bytes: [u8], local: LocalTime) -> Bool {
  time_in(bytes) is some((seconds, zone))
    and local.unix_seconds == seconds
    and local.utc_offset_minutes == zone
}

// The halves are 0, h, h, m, m, s, s and C.
pub spec fn is_duration(bytes: [u8]) -> Bool {
  [a, b, c, d] = bytes else return false
  a <= 9
    and b / 16 <= 9
    and b % 16 <= 5
    and c / 16 <= 9
    and c % 16 <= 5
    and d / 16 <= 9
    and d % 16 == 0xC
}

// Whether these bytes are how a switch writes this duration.
pub spec fn spells_duration(bytes: [u8], seconds: Int) -> Bool {
  (h, m, s) = (seconds / 3600, seconds / 60 % 60, seconds % 60)
  bytes.size == 4
    and bytes[0] == h / 10
    and bytes[1] == h % 10 * 16 + m / 10
    and bytes[2] == m % 10 * 16 + s / 10
    and bytes[3] == s % 10 * 16 + 0xC
}

// ---- Framing ----

// The position of an element's tag, and of its contents, which run from `start` up to `end`.
pub spec data Field { at: Int, start: Int, end: Int }

// The element at `at`, whatever its tag, if it has a definite length and ends by `limit`.
pub spec fn definite(batch: [u8], at: Int, limit: Int) -> Field? {
  claim if result is some(found) {
    0 <= found.at == at and at + 2 <= found.start <= found.end <= limit <= batch.size
  }

  if not 0 <= at <= limit - 2 or limit > batch.size { return none }
  (start, size) = match batch[at + 1] {
    0x00..=0x7F => (at + 2, Int(batch[at + 1]))
    0x81..=0xFE => {
      after = at + 2 + batch[at + 1] - 0x80
      if after > limit { return none }
      (after, big_endian(batch[at + 2..after]))
    }
    else => return none
  }

  if start + size <= limit { Field { at, start, end: start + size } } else { none }
}

// The inside of a constructed element, whose fields begin at `start` and can't go past `limit`.
pub spec data Group { start: Int, limit: Int, is_indefinite: Bool }

pub spec fn constructed(batch: [u8], at: Int, limit: Int) -> Group? {
  if 0 <= at and at + 2 <= limit <= batch.size and batch[at + 1] == 0x80 {
    return Group { start: at + 2, limit, is_indefinite: true }
  }

  whole = try definite(batch, at, limit)
  Group { start: whole.start, limit: whole.end, is_indefinite: false }
}

// Where a group ends, if it has nothing more after the field that ends at `at`.
pub spec fn group_end(batch: [u8], inside: Group, at: Int) -> Int? {
  if not inside.is_indefinite {
    return if at == inside.limit { at } else { none }
  }

  if has_byte(batch, 0, at, inside.limit) and has_byte(batch, 0, at + 1, inside.limit) {
    at + 2
  } else {
    none
  }
}

pub spec fn has_byte(batch: [u8], byte: u8, at: Int, limit: Int) -> Bool {
  0 <= at < limit <= batch.size and batch[at] == byte
}

// ---- Records ----
// Each of these finds the element at `at`, if it has the right tag, ends by `limit` and validates.

pub spec fn field(batch: [u8], tag: u8, at: Int, limit: Int) -> Field? {
  if has_byte(batch, tag, at, limit) { definite(batch, at, limit) } else { none }
}

pub spec fn group(batch: [u8], tag: u8, at: Int, limit: Int) -> Group? {
  if has_byte(batch, tag, at, limit) { constructed(batch, at, limit) } else { none }
}

pub spec fn contents(batch: [u8], found: Field) -> [u8] {
  if 0 <= found.start <= found.end <= batch.size { batch[found.start..found.end] } else { [] }
}

pub spec fn integer(batch: [u8], tag: u8, at: Int, limit: Int) -> Field? {
  found = try field(batch, tag, at, limit)
  if is_integer(contents(batch, found)) { found } else { none }
}

// Where the vendor fields end, if their tags rise from `tag` on. There may be none.
pub spec fn vendor_end(batch: [u8], tag: u8, at: Int, limit: Int) -> Int? {
  decreases 0xFF - tag
  claim if result is some(end) { at <= end }

  if tag > 0x9E { return at }
  if not has_byte(batch, tag, at, limit) { return vendor_end(batch, tag + 1, at, limit) }
  found = try definite(batch, at, limit)
  if found.end - found.start <= 255 { vendor_end(batch, tag + 1, found.end, limit) } else { none }
}

// Where a record ends, if it has only vendor fields from `at` on.
pub spec fn close_record(batch: [u8], inside: Group, at: Int) -> Int? {
  group_end(batch, inside, try vendor_end(batch, 0x90, at, inside.limit))
}

// A constructed element that has two fields.
pub spec data Pair { first: Field, second: Field, end: Int }

pub spec fn header(batch: [u8], at: Int, limit: Int) -> Pair? {
  inside = try group(batch, 0xE1, at, limit)
  first = try integer(batch, 0x80, inside.start, inside.limit)
  second = try integer(batch, 0x81, first.end, inside.limit)
  Pair { first, second, end: try close_record(batch, inside, second.end) }
}

pub spec fn trailer(batch: [u8], at: Int, limit: Int) -> Pair? {
  inside = try group(batch, 0xE3, at, limit)
  first = try integer(batch, 0x8A, inside.start, inside.limit)
  second = try integer(batch, 0x8B, first.end, inside.limit)
  Pair { first, second, end: try close_record(batch, inside, second.end) }
}

pub spec fn parties(batch: [u8], at: Int, limit: Int) -> Pair? {
  inside = try group(batch, 0xA3, at, limit)
  first = try field(batch, 0x84, inside.start, inside.limit)
  second = try field(batch, 0x85, first.end, inside.limit)
  if not is_phone_number(contents(batch, first)) { return none }
  if not is_phone_number(contents(batch, second)) { return none }
  Pair { first, second, end: try group_end(batch, inside, second.end) }
}

pub spec fn timing(batch: [u8], at: Int, limit: Int) -> Pair? {
  inside = try group(batch, 0xA6, at, limit)
  first = try field(batch, 0x87, inside.start, inside.limit)
  second = try field(batch, 0x88, first.end, inside.limit)
  if not is_time(contents(batch, first)) or not is_duration(contents(batch, second)) { return none }
  Pair { first, second, end: try group_end(batch, inside, second.end) }
}

// A release cause is optional, so only its length has to be good.
pub spec fn cause_end(batch: [u8], at: Int, limit: Int) -> Int? {
  if has_byte(batch, 0x89, at, limit) { (try definite(batch, at, limit)).end } else { at }
}

pub spec data CallFields { sequence: Field, parties: Pair, timing: Pair, cause: Field?, end: Int }

pub spec fn call(batch: [u8], at: Int, limit: Int) -> CallFields? {
  inside = try group(batch, 0xE2, at, limit)
  sequence = try integer(batch, 0x82, inside.start, inside.limit)
  numbers = try parties(batch, sequence.end, inside.limit)
  times = try timing(batch, numbers.end, inside.limit)
  cause = field(batch, 0x89, times.end, inside.limit)
  end = try close_record(batch, inside, try cause_end(batch, times.end, inside.limit))
  CallFields { sequence, parties: numbers, timing: times, cause, end }
}

// Where the record at `at` ends, if its lengths agree and its required fields all validate.
pub spec fn record_end(batch: [u8], at: Int) -> Int? {
  if header(batch, at, batch.size) is some(found) { return found.end }
  if call(batch, at, batch.size) is some(found) { return found.end }
  (try trailer(batch, at, batch.size)).end
}

// Where the part of a record that has to be its own ends. For a call, that's its required fields.
pub spec fn required_end(batch: [u8], at: Int) -> Int? {
  if call(batch, at, batch.size) is some(found) { found.timing.end } else { record_end(batch, at) }
}

// Whether no record that validates begins after `start` and before `end`.
pub spec fn is_unshared(batch: [u8], start: Int, end: Int) -> Bool {
  every at in start + 1..end { record_end(batch, at) is none }
}

// Whether the record at `start` validates, and none that does begins inside its required part. So
// nothing that a call's optional fields spell, even with the bytes after them, can hold it up.
pub spec fn is_believable(batch: [u8], start: Int) -> Bool {
  required_end(batch, start) is some(end) and is_unshared(batch, start, end)
}

// Where the first believable record from `start` on begins, or else the batch's size.
pub spec fn first_believable(batch: [u8], start: Int) -> Int {
  decreases batch.size - start

  if start >= batch.size { return batch.size }
  if is_believable(batch, start) { start } else { first_believable(batch, start + 1) }
}

// Where a believable record's piece ends. It leaves out optional fields that another record shares.
pub spec fn believed_end(batch: [u8], start: Int) -> Int? {
  end = try record_end(batch, start)
  if is_unshared(batch, start, end) { end } else { required_end(batch, start) }
}

// ---- What a record says ----

pub spec fn spells_header(batch: [u8], fields: Pair, value: Header) -> Bool {
  value.switch_id == big_endian(contents(batch, fields.first))
    and value.batch_number == big_endian(contents(batch, fields.second))
}

pub spec fn spells_trailer(batch: [u8], fields: Pair, value: Totals) -> Bool {
  value.calls == big_endian(contents(batch, fields.first))
    and value.seconds == big_endian(contents(batch, fields.second))
}

pub spec fn spells_cause(batch: [u8], cause: Field?, value: ReleaseCause) -> Bool {
  found = cause else return value is :absent
  bytes = contents(batch, found)
  if is_integer(bytes) and 1 <= big_endian(bytes) <= 127 {
    value is :code(code) and code == big_endian(bytes)
  } else {
    value is :unreadable
  }
}

pub spec fn spells_call(batch: [u8], fields: CallFields, value: Call) -> Bool {
  value.sequence == big_endian(contents(batch, fields.sequence))
    and spells_phone_number(contents(batch, fields.parties.first), value.calling)
    and spells_phone_number(contents(batch, fields.parties.second), value.called)
    and spells_time(contents(batch, fields.timing.first), value.start_time)
    and spells_duration(contents(batch, fields.timing.second), value.seconds)
    and spells_cause(batch, fields.cause, value.release_cause)
}

// Whether a record of this kind validates at `at`, and has each of these values in its own field.
pub spec fn spells_record(batch: [u8], at: Int, record: Record) -> Bool {
  match record {
    :header(value) =>
      header(batch, at, batch.size) is some(fields) and spells_header(batch, fields, value)
    :call(value) =>
      call(batch, at, batch.size) is some(fields) and spells_call(batch, fields, value)
    :trailer(value) =>
      trailer(batch, at, batch.size) is some(fields) and spells_trailer(batch, fields, value)
  }
}

// Whether the record at `start` is a call whose timing group has a duration field, which lies
// before `end` and spells these seconds.
pub spec fn has_duration(batch: [u8], start: Int, end: Int, seconds: Int) -> Bool {
  fields = call(batch, start, batch.size) else return false
  duration = fields.timing.second
  start < duration.at < duration.start < duration.end <= end <= batch.size
    and has_byte(batch, 0x88, duration.at, end)
    and spells_duration(contents(batch, duration), seconds)
}
