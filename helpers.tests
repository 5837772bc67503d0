// Writes the bytes that the tests share. It calls none of the library's code.

import codec

// Returns the bytes that are written in hex, with any spaces between them.
pub fn hex(text: Str) -> List<u8> {
  codec.from_hex(text.words().list().join("")) else panic("not hex: {text}")
}

// The ways that BER lets a switch write a length. A primitive can't be indefinite, so it's short.
pub type Form = shortest | long | indefinite

pub fn element(tag: u8, contents: [u8], form: Form = :shortest) -> List<u8> {
  is_constructed = tag & 0x20 != 0
  if form is :indefinite and is_constructed { return concat([[tag, 0x80], contents, [0, 0]]) }
  if form is not :long and contents.size < 0x80 {
    return concat([[tag, u8(contents.size)], contents])
  }

  concat([[tag, 0x84], u32(contents.size).be_bytes(), contents])
}

pub fn integer(tag: u8, value: Int, form: Form = :shortest) -> List<u8> {
  size = u64(value).bit_width() / 8 + 1
  element(tag, u64(value).be_bytes()[8 - size..], form)
}

pub fn header_bytes(form: Form = :shortest) -> List<u8> {
  element(0xE1, integer(0x80, 7, form) + integer(0x81, 300, form), form)
}

pub fn trailer_bytes(calls: Int, seconds: Int, form: Form = :shortest) -> List<u8> {
  element(0xE3, integer(0x8A, calls, form) + integer(0x8B, seconds, form), form)
}

// A cause of 0, or from 128 to 255, is unreadable. `extra` is the hex of any fields after it.
pub fn call_bytes(
  sequence: Int,
  seconds: Int,
  form: Form = :shortest,
  cause: Int? = none,
  extra: Str = "",
) -> List<u8> {
  hhmmss = (seconds / 3600 * 100 + seconds / 60 % 60) * 100 + seconds % 60
  parties = element(0x84, hex("55 05 01 F0"), form) + element(0x85, hex("21 43"), form)
  timing = element(0x87, hex("2027 01 06 09 30 15 2B 0100"), form)
    + element(0x88, hex("{hhmmss.zero_pad(7)}C"), form)

  var fields =
    integer(0x82, sequence, form) + element(0xA3, parties, form) + element(0xA6, timing, form)
  if cause is some(code) { fields += element(0x89, [u8(code)]) }
  element(0xE2, fields + hex(extra), form)
}

// A call of one minute.
pub fn call(sequence: Int) -> List<u8> { call_bytes(sequence, 60) }

pub fn call_with_cause(cause: Int, sequence: Int = 1, seconds: Int = 60) -> List<u8> {
  call_bytes(sequence, seconds, cause: cause)
}

pub fn call_holding(vendor_field: [u8], sequence: Int = 1) -> List<u8> {
  element(0xE2, call(sequence)[2..] + element(0x90, vendor_field))
}
