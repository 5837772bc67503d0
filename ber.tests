import ./helpers { hex }

fn contents_of(element: [u8]) -> List<u8>? {
  var reader = Reader.new(element, 0)
  copy try reader.primitive()
}

test "a length may be short, long, or long with leading zeros" {
  expect contents_of(hex(each("80 02 AA BB", "80 81 02 AA BB", "80 84 00 00 00 02 AA BB")))
    == hex("AA BB")
  expect contents_of(hex("80 FE") + List.filled(125, u8(0)) + hex("01 AA")) == hex("AA")
  expect contents_of(hex("80 82 01 2C") + List.filled(300, u8(7))) == List.filled(300, u8(7))
  expect contents_of(hex("80 00")) == hex("")
}

test "a length that's cut short, too large or indefinite is refused in a primitive" {
  expect contents_of(hex(each("", "80", "80 82 00", "80 02 AA", "80 80 00 00"))) is none
}

test "a huge length doesn't wrap around to a small one" {
  expect contents_of(hex("80 89 01 00 00 00 00 00 00 00 01 AA")) is none
  expect contents_of(hex("80 88 FF FF FF FF FF FF FF FF AA")) is none
}

test "the reserved length is refused" {
  expect contents_of(hex("80 FF") + List.filled(127, u8(0))) is none
}

// Reads an element that holds one primitive, and returns where it ends.
fn end_of_nested(element: [u8]) -> Size? {
  var outer = Reader.new(element, 0)
  var inner = try outer.enter()
  _ = try inner.primitive()
  if outer.leave(inner) { outer.at } else { none }
}

test "a constructed element ends at its length, or at two zeros" {
  expect end_of_nested(hex("A0 03 80 01 07 FF")) == 5
  expect end_of_nested(hex("A0 80 80 01 00 00 00 FF")) == 7
}

test "an element can't reach outside the one that holds it" {
  expect end_of_nested(hex("A0 03 80 02 07 07")) is none
}

test "an element has to end where it says" {
  expect end_of_nested(hex("A0 04 80 01 07 FF")) is none
  expect end_of_nested(hex(each("A0 80 80 01 07", "A0 80 80 01 07 00", "A0 80 80 01 07 00 01")))
    is none
}

test natural {
  hex("00")                         => some(0)
  hex("7F")                         => some(127)
  hex("00 80")                      => some(128)
  hex("00 00 01")                   => some(1)
  hex("7F FF FF FF FF FF FF FF")    => some(Int.max_value())
  hex("")                           => none
  hex("80")                         => none
  hex("01 00 00 00 00 00 00 00 00") => none
}
