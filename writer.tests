// Writes records with any values that the layout allows, in any of the ways that it allows, and
// says what each should be read as. It calls none of the library's code.

import time
import ./helpers { element, hex }
import ./packed { LocalTime, PhoneNumber }
import ./records { Call, Header, ReleaseCause, Totals }
import ./salvager { Content }

// How one element's length is written. It takes at least `width` bytes after its first.
data Framing { width: Width, is_indefinite: Bool }
type Width = Int where 0 <= it <= 126

fn Framing.around(self, tag: u8, contents: [u8]) -> List<u8> {
  if @is_indefinite and tag & 0x20 != 0 { return concat([[tag, 0x80], contents, [0, 0]]) }
  if @width == 0 and contents.size < 0x80 { return concat([[tag, u8(contents.size)], contents]) }

  length = unsigned_bytes(contents.size, max(@width, (u64(contents.size).bit_width() + 7) / 8))
  concat([[tag, u8(0x80 + length.size)], length, contents])
}

fn unsigned_bytes(value: Int, width: Int) -> List<u8> { hex(value.hex(2 * width)) }

// It takes at least `width` bytes, so it may have leading zeros.
data Integer { value: Count, width: IntegerWidth, framing: Framing }
type Count = Int where it >= 0
type IntegerWidth = Int where 1 <= it <= 8

fn Integer.field(self, tag: u8) -> List<u8> {
  @framing.around(tag, unsigned_bytes(@value, max(@width, u64(@value).bit_width() / 8 + 1)))
}

// The first `size` keys are dialed. Keys 10 and 11 are * and #.
data Number { keys: [Key; 20], size: NumberSize, framing: Framing }
type Key = u8 where it < 12
type NumberSize = Int where 1 <= it <= 20

fn Number.field(self, tag: u8) -> List<u8> {
  halves = concat([@keys[..@size], [0xF]])
  @framing.around(tag, List.filled_by(halves.size / 2, i => halves[2 * i + 1] * 16 + halves[2 * i]))
}

fn Number.expected(self) -> PhoneNumber {
  var digits = [u8(0); 21]
  for i in 0..@size {
    digits[i] = match @keys[i] {
      10 => '*'
      11 => '#'
      else => '0' + @keys[i]
    }
  }

  PhoneNumber { digits, size: @size }
}

data Start {
  date: time.Date,
  hour: Hour,
  minute: Sixty,
  second: Sixty,
  zone: Zone,
  framing: Framing,
}

data Zone { is_west: Bool, minutes: ZoneMinutes }
type Hour = Int where 0 <= it < 24
type Sixty = Int where 0 <= it < 60
type ZoneMinutes = Int where 0 <= it <= 14 * 60

fn Start.field(self) -> List<u8> {
  day = "{@date}".replace("-", "")
  clock = pairs([@hour, @minute, @second])
  sign = if @zone.is_west { "2D" } else { "2B" }
  @framing.around(
    0x87,
    hex("{day} {clock} {sign} {pairs([@zone.minutes / 60, @zone.minutes % 60])}"),
  )
}

fn Start.expected(self) -> LocalTime {
  offset = if @zone.is_west { -@zone.minutes } else { @zone.minutes }
  midnight = @date.start_of_day().seconds()
  LocalTime {
    unix_seconds: midnight + (@hour * 60 + @minute - offset) * 60 + @second,
    utc_offset_minutes: offset,
  }
}

fn pairs(numbers: [Int]) -> Text { numbers.map(number => number.zero_pad(2)).join("") }

data Elapsed { hours: Hours, minutes: Sixty, seconds: Sixty, framing: Framing }
type Hours = Int where 0 <= it < 100

fn Elapsed.field(self) -> List<u8> {
  @framing.around(0x88, hex("0{pairs([@hours, @minutes, @seconds])}C"))
}

data Cause { code: Code, width: IntegerWidth, framing: Framing }
type Code = u8 where 1 <= it <= 127

// It has the tag 90 + `slot`, and holds `size` bytes, which repeat the pattern.
data VendorField { slot: Slot, pattern: [u8; 5], size: u8, framing: Framing }
type Slot = u8 where it <= 0xE

// Writes the first field that was drawn for each slot.
fn vendor_bytes(fields: [VendorField]) -> List<u8> {
  var bytes = List<u8>()
  for slot in u8(0)..=0xE {
    field = fields.first_where(each => each.slot == slot) else continue
    contents = List.filled_by(field.size, i => field.pattern[i % 5])
    bytes.extend(field.framing.around(0x90 + slot, contents))
  }

  bytes
}

// A header or a trailer.
pub data WrittenPair {
  first: Integer,
  second: Integer,
  vendor: List<VendorField>,
  framing: Framing,
}

pub fn WrittenPair.header_bytes(self) -> List<u8> {
  @framing.around(0xE1, @first.field(0x80) + @second.field(0x81) + vendor_bytes(@vendor))
}

pub fn WrittenPair.trailer_bytes(self) -> List<u8> {
  @framing.around(0xE3, @first.field(0x8A) + @second.field(0x8B) + vendor_bytes(@vendor))
}

pub fn WrittenPair.header(self) -> Content {
  :header(Header { switch_id: @first.value, batch_number: @second.value })
}

pub fn WrittenPair.trailer(self) -> Content {
  :trailer(Totals { calls: @first.value, seconds: @second.value })
}

pub fn WrittenPair.stating(self, totals: Totals) -> WrittenPair {
  first = Integer { ..@first, value: totals.calls }
  WrittenPair { ..self, first, second: Integer { ..@second, value: totals.seconds } }
}

pub data WrittenCall {
  sequence: Integer,
  calling: Number,
  called: Number,
  start: Start,
  elapsed: Elapsed,
  cause: Cause?,
  vendor: List<VendorField>,
  framing: Framing,
  parties_framing: Framing,
  timing_framing: Framing,
}

pub fn WrittenCall.bytes(self) -> List<u8> { @bytes_with(vendor_bytes(@vendor)) }

// Writes the call with these contents in its last vendor field.
pub fn WrittenCall.bytes_ending_in(self, contents: [u8]) -> List<u8> {
  earlier = vendor_bytes(@vendor.filter(field => field.slot < 0xE))
  @bytes_with(earlier + element(0x9E, contents))
}

fn WrittenCall.bytes_with(self, vendor_fields: [u8]) -> List<u8> {
  var fields = @sequence.field(0x82)
  fields += @parties_framing.around(0xA3, @calling.field(0x84) + @called.field(0x85))
  fields += @timing_framing.around(0xA6, @start.field() + @elapsed.field())
  if @cause is some(cause) {
    fields += cause.framing.around(0x89, unsigned_bytes(cause.code, cause.width))
  }

  @framing.around(0xE2, fields + vendor_fields)
}

pub fn WrittenCall.expected(self) -> Call {
  release_cause: ReleaseCause = if @cause is some(cause) { :code(cause.code) } else { :absent }
  Call {
    sequence: @sequence.value,
    calling: @calling.expected(),
    called: @called.expected(),
    start_time: @start.expected(),
    seconds: (@elapsed.hours * 60 + @elapsed.minutes) * 60 + @elapsed.seconds,
    release_cause,
  }
}

// A run of 00 and FF, which may be empty.
pub data Padding { is_ff: List<Bool> }

pub fn Padding.bytes(self) -> List<u8> {
  @is_ff.map(is_ff => if is_ff { u8(0xFF) } else { 0 })
}
