// Reads the framing of BER (ITU-T X.690): a tag, a length, and contents that may hold more of the
// same. It accepts every form of length. Tags are one byte, since the layout has no others.

import ./layout { Group }

const long_form: u8 = 0x80
const reserved_length: u8 = 0xFF

pub type Natural = Int where it >= 0

// Reads the elements inside one constructed element, in order. Positions count from the start of
// `bytes`, at every depth.
pub type Reader {
  pub readonly bytes: [u8],
  pub readonly at: Size,
  // Nothing from here on is read. With an indefinite length, the contents may end sooner.
  pub readonly limit: Size,
  is_indefinite: Bool,
} where at <= limit <= bytes.size

// Returns a reader of the outermost elements, from `at` on.
pub fn Reader.new(bytes: [u8], at: Size) -> Reader {
  require at <= bytes.size

  Reader { bytes, at, limit: bytes.size, is_indefinite: false }
}

// What is left to read, in the layout's terms.
pub spec fn Reader.rest(self) -> Group {
  Group { start: @at, limit: @limit, is_indefinite: @is_indefinite }
}

pub fn Reader.has_next(self, tag: u8) -> Bool { @at < @limit and @bytes[@at] == tag }

// Passes over the next element and returns its contents, or none if its length is bad. Only a
// constructed element may have an indefinite length.
pub fn Reader.primitive(edit self) -> [u8]? {
  (start, end) = try @definite_contents()
  @at = end
  @bytes[start..end]
}

// Returns a reader of the next element's contents, or none if its length is bad. Pass that reader
// to `leave` afterward.
pub fn Reader.enter(self) -> Reader? {
  claim (result is not none) == (layout.constructed(@bytes, @at, @limit) is not none)
  claim if result is some(inner) {
    inner.bytes == @bytes and layout.constructed(@bytes, @at, @limit) == inner.rest()
  }

  if @limit - @at >= 2 and @bytes[@at + 1] == long_form {
    return Reader { bytes: @bytes, at: @at + 2, limit: @limit, is_indefinite: true }
  }

  (start, end) = try @definite_contents()
  Reader { bytes: @bytes, at: start, limit: end, is_indefinite: false }
}

// Passes over the element that `inner` has read. Returns false if there is more in it, or if its
// length is indefinite and the two zeros that end it aren't next.
pub fn Reader.leave(edit self, inner: Reader) -> Bool {
  require inner.limit <= @limit

  @at = inner.end() else return false
  true
}

fn Reader.end(self) -> Size? {
  claim result == layout.group_end(@bytes, @rest(), @at)

  if not @is_indefinite {
    return if @at == @limit { @at } else { none }
  }

  if @limit - @at >= 2 and @bytes[@at] == 0 and @bytes[@at + 1] == 0 { @at + 2 } else { none }
}

// Returns where the next element's contents start and end, if it has a definite length that fits.
fn Reader.definite_contents(self) -> (Size, Size)? {
  claim if layout.definite(@bytes, @at, @limit) is some(field) {
    result is some((start, end)) and start == field.start and end == field.end
  } else {
    result is none
  }

  if @limit - @at < 2 { return none }
  first = @bytes[@at + 1]
  if first == long_form or first == reserved_length { return none }

  var start = @at + 2, size = Int(first)
  if first > long_form {
    start += first - long_form
    if start > @limit { return none }

    // BER allows leading zeros, so it's the value that is limited and not the number of bytes.
    size = 0
    for i, byte in @bytes[@at + 2..start] {
      // `size` is the value of the bytes so far. If it's too large already, so is the whole length.
      invariant size == big_endian(@bytes[@at + 2..start][..i])

      proof more_bytes_are_no_less(@bytes[@at + 2..start], i + 1)
      if size > @limit / 256 { return none }
      size = size * 256 + byte
    }
  }

  if size > @limit - start { return none }
  (start, start + size)
}

proof fn more_bytes_are_no_less(bytes: [u8], count: Int) {
  require 0 <= count <= bytes.size
  claim big_endian(bytes[..count]) <= big_endian(bytes)
  decreases bytes.size

  if count < bytes.size { more_bytes_are_no_less(bytes[..bytes.size - 1], count) }
}

// Decodes the contents of an INTEGER that isn't negative and has at most eight bytes.
pub fn natural(contents: [u8]) -> Natural? {
  claim (result is not none) == layout.is_integer(contents)
  claim if result is some(value) { value == big_endian(contents) }

  if not 1 <= contents.size <= 8 or contents[0] >= 0x80 { return none }

  var padded = [u8(0); 8]
  padded[8 - contents.size..].copy_from(contents)
  Int(padded.load_be64(0))
}
