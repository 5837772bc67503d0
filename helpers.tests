// What the tests share.

import codec

// Returns the bytes that are written in hex, with any spaces between them.
pub fn hex(text: Str) -> List<u8> {
  codec.from_hex(text.words().list().join("")) else panic("not hex: {text}")
}
