// A slow, plain salvager, written from the layout and the rules. It calls none of the library's
// code. It decodes BER into a tree first, and reads packed values from their hex.

import codec
import time

data Node { tag: u8, contents: List<u8>, children: List<Node>, end: Int }

// The layout has three levels, so `depth` starts at 3.
fn node_at(bytes: [u8], start: Int, depth: Int) -> Node? {
  if depth == 0 { return none }
  tag = try bytes.get(start)
  first = try bytes.get(start + 1)
  is_constructed = tag & 0x20 != 0
  var at = start + 2, children = List<Node>()

  if first == 0x80 and is_constructed {
    while not bytes[at..].starts_with([0, 0]) {
      children.push(try node_at(bytes, at, depth - 1))
      at = children[children.size - 1].end
    }

    return Node { tag, contents: [], children, end: at + 2 }
  }

  if first == 0x80 or first == 0xFF { return none }
  var size = Int(first)
  if first > 0x80 {
    at += first - 0x80
    size =
      try codec.hex(try bytes.slice(start + 2, at)).parse_digits(16).map(n => Int.of(n) else -1)
  }

  if not 0 <= size <= bytes.size - at { return none }
  end = at + size
  contents = copy bytes[at..end]
  while is_constructed and at < end {
    children.push(try node_at(bytes[..end], at, depth - 1))
    at = children[children.size - 1].end
  }

  Node { tag, contents, children, end }
}

fn Node.tags(self) -> List<u8> { @children.map(child => child.tag) }

// Whether the children have these tags, and then only vendor tags, which rise.
fn Node.has_fields(self, wanted: [u8]) -> Bool {
  tags = @tags()
  tags.starts_with(wanted)
    and tags[wanted.size..] == List.filled_by(15, i => u8(0x90 + i)).filter(tag => tags.has(tag))
    and @children[wanted.size..].all(child => child.contents.size < 256)
}

fn Node.number(self) -> Int? {
  if @contents.size > 8 or (try @contents.first()) > 0x7F { return none }
  Int(try codec.hex(@contents).parse_digits(16))
}

fn Node.phone(self) -> Text? {
  swapped = codec.hex(@contents.map(byte => byte % 16 * 16 + byte / 16))
  digits = swapped.strip_suffix("f") else swapped
  if not 1 <= @contents.size <= 10 or digits.bytes.any(digit => digit > 'b') { return none }
  digits.replace("a", "*").replace("b", "#")
}

fn Node.start_time(self) -> Text? {
  d = codec.hex(@contents)
  if d.size != 20 or not (d[..14] + d[16..]).bytes.all(digit => digit.is_digit()) { return none }
  sign = if d[14..16] == "2b" { "+" } else if d[14..16] == "2d" { "-" } else { return none }
  if d[16..] > "1400" or d[18] > '5' or d[12] > '5' or d[8..10] > "23" { return none }

  local = try time.parse("{d[..4]}-{d[4..6]}-{d[6..8]}T{d[8..10]}:{d[10..12]}:{d[12..14]}Z")
  offset = (try "{sign}{d[16..18]}".to_int()) * 60 + (try "{sign}{d[18..]}".to_int())
  "{local.seconds() - offset * 60} {offset}"
}

fn Node.seconds(self) -> Int? {
  d = codec.hex(@contents)
  if d.size != 8 or d[0] != '0' or d[7] != 'c' or d[3] > '5' or d[5] > '5' { return none }
  (try d[1..3].to_int()) * 3600 + (try d[3..5].to_int()) * 60 + (try d[5..7].to_int())
}

fn Node.call(self) -> Text? {
  has_cause = @has_fields([0x82, 0xA3, 0xA6, 0x89])
  if not has_cause and not @has_fields([0x82, 0xA3, 0xA6]) { return none }
  (parties, timing) = (@children[1], @children[2])
  if parties.tags() != [0x84, 0x85] or timing.tags() != [0x87, 0x88] { return none }

  cause: Text = if not has_cause {
    "absent"
  } else if @children[3].number() is some(code) and 1 <= code <= 127 {
    "{code}"
  } else {
    "unreadable"
  }

  numbers = "{try parties.children[0].phone()} {try parties.children[1].phone()}"
  times = "{try timing.children[0].start_time()} {try timing.children[1].seconds()}"
  "call {try @children[0].number()} {numbers} {times} {cause}"
}

fn Node.two_numbers(self, tags: [u8]) -> Text? {
  if not @has_fields(tags) { return none }
  "{try @children[0].number()} {try @children[1].number()}"
}

// No other record may begin before `own_end`, which in a call is the end of its timing group.
data Valid { line: Text, own_end: Int, end: Int }

fn valid_record(batch: [u8], start: Int) -> Valid? {
  if batch[start] is not 0xE1..=0xE3 { return none }
  node = try node_at(batch, start, 3)
  line = match node.tag {
    0xE1 => "header {try node.two_numbers([0x80, 0x81])}"
    0xE2 => try node.call()
    else => "trailer {try node.two_numbers([0x8A, 0x8B])}"
  }

  own_end = if node.tag == 0xE2 { node.children[2].end } else { node.end }
  Valid { line, own_end, end: node.end }
}

// Only a call's line has this many words.
fn duration_in(line: Str) -> Int? { (try line.words().get(6)).to_int() }

// Returns each piece's start, its end and a line that says what it holds.
pub fn pieces(batch: [u8]) -> List<(Int, Int, Text)> {
  valid = List.filled_by(batch.size, start => valid_record(batch, start))
  is_believed = List.filled_by(
    batch.size,
    start => valid[start] is some(record)
      and valid[start + 1..record.own_end].all(other => other is none),
  )

  var found = List<(Int, Int, Text)>(), at = 0
  while at < batch.size {
    start = at
    var text = "damaged"
    if batch[at] is 0x00 | 0xFF {
      text = "padding"
      while at < batch.size and batch[at] is 0x00 | 0xFF { at += 1 }
    } else if found.any(piece => piece.2.starts_with("trailer")) {
      (text, at) = ("comes after the trailer", batch.size)
    } else {
      at += 1
      while at < batch.size and not is_believed[at] { at += 1 }

      if is_believed[start] and valid[start] is some(record) {
        durations = found.filter_map(piece => duration_in(piece.2))
        is_matched = record.line == "trailer {durations.size} {durations.sum()}"
        if batch[start] == 0xE1 and found.any(piece => piece.2.starts_with("header")) {
          text = "a stray header"
        } else if batch[start] == 0xE3 and not is_matched and batch.get(at) is some(0xE2 | 0xE3) {
          text = "a stray trailer"
        } else {
          is_alone = valid[start + 1..record.end].all(other => other is none)
          (text, at) = (record.line, if is_alone { record.end } else { record.own_end })
        }
      }
    }

    found.push((start, at, text))
  }

  found
}
