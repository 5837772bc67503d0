import ./helpers { call, call_bytes, element, header_bytes, hex, trailer_bytes }
import ./outlining { outline, outline_parts }

fn with_byte(take bytes: List<u8>, at: Size, value: u8) -> List<u8> {
  bytes[at] = value
  bytes
}

test "a clean batch is split into its records and padding" {
  expect outline_parts([
    header_bytes(),
    call(1),
    hex("00 FF"),
    call(2),
    trailer_bytes(2, 120),
    hex("FF"),
  ]) == "header, call 1, padding, call 2, trailer, padding"
}

test "an empty batch has no pieces" { expect salvage([]).pieces.is_empty() }

const shortest_header = hex("E1 06 80 01 07 81 01 05")

test "the shortest record and the shortest call have the sizes that the bound on pieces gives" {
  parties = hex("A3 06 84 01 F1 85 01 F2")
  timing = hex("A6 12 87 0A 20 27 01 06 09 30 15 2B 01 00 88 04 00 00 10 0C")
  shortest_call = element(0xE2, hex("82 01 01") + parties + timing)
  expect outline_parts([shortest_header, shortest_call]) == "header, call 1"
  expect shortest_header.size == min_record_size and shortest_call.size == min_call_size
}

test "padding and damage around a header and a trailer reach the bound on pieces" {
  gap = hex("00 42")
  batch = concat([gap, shortest_header, gap, trailer_bytes(0, 0), gap])
  expect salvage(batch).pieces.size == batch.size / 8 + 6
}

test "one bad length costs one call" {
  expect outline_parts([call(1), with_byte(call(2), 1, 0x7F), call(3)])
    == "call 1, the call record has a bad length or is cut short, call 3"
}

test "a length that ends exactly at a later record doesn't swallow the one between" {
  expect outline_parts([with_byte(call(1), 1, u8(2 * call(1).size - 2)), call(2), call(3)])
    == "the call record doesn't end where it should, call 2, call 3"
}

test "reading doesn't resume at a record with an invalid field, or at padding" {
  bad_duration = with_byte(call(1), call(1).size - 1, 0x0D)
  expect outline_parts([hex("42") + bad_duration + hex("00 00"), call(2)])
    == "not the start of a record, call 2"
  expect outline_parts([bad_duration + bad_duration, call(2)]) == "the duration is invalid, call 2"
}

test "reading resumes at a header or a trailer, as it does at a call" {
  expect outline_parts([hex("42"), header_bytes(), hex("E2"), trailer_bytes(0, 0)])
    == "not the start of a record, header, the call record has a bad length or is cut short, trailer"
}

test "a call that's cut short isn't completed by what follows it" {
  cut = call(1)[..each(1..call(1).size)]
  rest =
    each(hex(""), call(2), trailer_bytes(1, 60), List.filled(50, u8(0)), List.filled(50, u8(255)))
  pieces = salvage(cut + rest).pieces
  expect pieces[0].content is :damaged(_)
  expect not pieces.any(piece => piece.content is :call(found) and found.sequence == 1)
}

test "a call that lost its last bytes doesn't take the start of the next one" {
  whole = call_bytes(1, 60, cause: 16, extra: "90 03 01 02 03")
  required = copy whole[..call(1).size]
  optional = copy whole[required.size..whole.size - each(1, 2, 3)]
  expect outline_parts([required, optional, call(2)]) == "call 1, not the start of a record, call 2"
}

test "a call isn't billed from required fields that the next one shares" {
  // The first call was cut inside its sequence number, which takes in the start of call 2.
  cut = hex("E2 28 82 06 01")
  expect records.parse(cut + call(2), 0) succeeds
  expect outline_parts([cut, call(2)]) == "another record begins inside this one, call 2"
}

test "a header or a trailer that lost its last byte doesn't take the next record's tag" {
  whole = each(header_bytes(), trailer_bytes(1, 300))
  expect outline_parts([copy whole[..whole.size - 1], call(2)])
    == "another record begins inside this one, call 2"
}

test "an intact call that ends in a record's tag is billed when the next record's tag is damaged" {
  // With the E2 before it, what's left of call 2 is a whole record. 81 begins a long length.
  first = call_bytes(1, 60, extra: "90 02 5A E2")
  second = each(copy call(2)[1..], with_byte(call(2), 0, 0x81))
  expect salvage(first + second).pieces[0].content == salvage(first).pieces[0].content
}

test "a vendor field's bad length doesn't swallow the next call" {
  // The field now ends just before the two zeros that end call 2, so call 1 is well formed.
  second = call_bytes(2, 60, :indefinite)
  first = call_bytes(1, 60, :indefinite, extra: "90 {second.size.hex(2)}")
  expect records.parse(first + second, 0) succeeds
  optional = first.size - 4
  expect outline_parts([copy first[..optional], copy first[optional..], second])
    == "call 1, not the start of a record, call 2"
}

test "a record's tag in a field doesn't spoil the call" {
  expect outline_parts([call_bytes(0xE2E3, 60, extra: "90 04 E2 23 82 01")]) == "call 58083"
}

test "a long call's own length isn't taken for the start of a record" {
  // The call's length is E223, and its required fields take 23 bytes, both in hex.
  fields = call(1)[2..] + element(0x90, List.filled(0xE200 - 6, u8(0)))
  expect records.parse(element(0xE2, fields), 0) fails :bad_length(:vendor_field)

  // Each size that the layout allows.
  var allowed = copy call(1)[2..]
  for tag in 0x90..=0x9E {
    for size in 0..=255 {
      expect outline_parts([element(0xE2, allowed + element(u8(tag), List.filled(size, u8(0))))])
        == "call 1"
    }

    allowed.extend(element(u8(tag), List.filled(255, u8(0))))
  }
}

test "nothing but padding is read after the trailer" {
  rest = each(call(2) + hex("00"), header_bytes() + call(2), trailer_bytes(1, 60), hex("42"))
  expect outline_parts([call(1), trailer_bytes(1, 60), hex("FF FF"), rest])
    == "call 1, trailer, padding, comes after the trailer"
}

test "a header never ends a batch" {
  rest = [header_bytes(), call(2), trailer_bytes(1, 60)]
  expect outline_parts([header_bytes()] + rest) == "header, a stray header, call 2, trailer"
  expect outline_parts([call(1), hex("42")] + rest)
    == "call 1, not the start of a record, header, call 2, trailer"
}

test "what comes after the trailer can be passed in again" {
  // The header that the bad length spells lets the old trailer end the batch.
  rest = before_bad_length + from_bad_length + call(3) + trailer_bytes(2, 120)
  expect outline_parts([header_bytes(), trailer_bytes(5, 100), rest])
    == "header, trailer, comes after the trailer"
  expect outline(rest)
    == "the calling number has a bad length or is cut short, header, not the start of a record, call 3, trailer"
}

test "bytes lost across two calls can join them into one, which only the totals show" {
  joined = call(1)[..20] + call_bytes(2, 3600)[20..]
  trailer = trailer_bytes(2, 3660)
  expect outline_parts([joined, trailer]) == "call 1, trailer"
  expect salvage(joined + trailer).comparison == differs(1, 60)
}

test "a repeated call is returned each time" {
  expect outline_parts([call(1), call(1)]) == "call 1, call 1"
}

fn comparison_with(trailer: [u8]) -> Comparison { salvage(call(1) + call(2) + trailer).comparison }

fn differs(calls: Int, seconds: Int) -> Comparison { :differs(Difference { calls, seconds }) }

test "both totals have to match for the trailer to agree" {
  expect comparison_with(trailer_bytes(2, 120)) == :agrees
  expect comparison_with(trailer_bytes(2, 120) + hex("00") + trailer_bytes(9, 9)) == :agrees
  expect comparison_with(trailer_bytes(3, 120)) == differs(1, 0)
  expect comparison_with(trailer_bytes(2, 119)) == differs(0, -1)

  most = Int.max_value()
  expect comparison_with(trailer_bytes(most, most)) == differs(most - 2, most - 120)
  expect salvage(trailer_bytes(0, 0)).comparison == :agrees
}

test "a trailer that's absent or damaged isn't compared" {
  expect comparison_with(each(hex(""), hex("E3 03 8A 01 02"))) == :no_trailer
}

test "a missing duration isn't filled in, even when the trailer implies it" {
  no_duration =
    element(0xE2, hex("82 01 02 A3 06 84 01 21 85 01 43 A6 0C 87 0A 20 27 01 06 09 30 15 2B 01 00"))

  parts = [call(1), no_duration, trailer_bytes(2, 105)]
  expect outline_parts(parts) == "call 1, the duration is missing, trailer"

  report = salvage(parts.flat_map(part => part))
  expect report.found == Totals { calls: 1, seconds: 60 } and report.comparison == differs(1, 45)
}

// ---- Strays, and where a batch ends ----

// Returns the outline, the totals found, and how the trailer compares with them.
fn summary(parts: [List<u8>]) -> (Text, (Int, Int), Comparison) {
  Report { found, comparison, .. } = salvage(parts.flat_map(part => part))
  (outline_parts(parts), (Int(found.calls), Int(found.seconds)), comparison)
}

const next_header = hex("E1 07 80 01 07 81 02 01 2D")

// The two parts of a call from 60081070181050, in which that number's length went from 07 to E1.
const before_bad_length = hex("E2 26 82 01 02 A3 0D 84")
const from_bad_length = hex("E1 06 80 01 07 81 01 05") + call(2)[13..]

test "a header that a bad length spells is a stray" {
  parts = [
    header_bytes(),
    call(1),
    before_bad_length,
    from_bad_length,
    call(3),
    trailer_bytes(3, 180),
  ]
  damage = "the calling number has a bad length or is cut short, a stray header"
  expect summary(parts) == ("header, call 1, {damage}, call 3, trailer", (2, 120), differs(1, 60))
}

test "a bad length that spells a header costs one call of 5,000" {
  var batch = header_bytes() + call(1) + before_bad_length + from_bad_length
  for sequence in 3..=5000 { batch.extend(call(sequence)) }

  report = salvage(batch + trailer_bytes(5000, 5000 * 60))
  expect report.found == Totals { calls: 4999, seconds: 4999 * 60 }
  expect report.comparison == differs(1, 60)
}

test "a header that's written twice is a stray the second time" {
  expect summary([header_bytes(), header_bytes(), call(1), call(2), trailer_bytes(2, 120)])
    == ("header, a stray header, call 1, call 2, trailer", (2, 120), :agrees)
}

test "the first header is the batch's own, even after a call" {
  expect summary([call(9), header_bytes(), call(1), call(2), trailer_bytes(2, 120)])
    == ("call 9, header, call 1, call 2, trailer", (3, 180), differs(-1, -60))
}

test "an old trailer among the calls is a stray, with the padding after it" {
  stray = trailer_bytes(5, 100) + hex("00 00 00 00")
  expect summary([header_bytes(), call(1), stray, call(2), trailer_bytes(2, 120)])
    == ("header, call 1, a stray trailer, call 2, trailer", (2, 120), :agrees)
}

test "of two trailers that don't match, the last ends the batch" {
  expect summary([header_bytes(), call(1), trailer_bytes(5, 100), trailer_bytes(2, 120)])
    == ("header, call 1, a stray trailer, trailer", (1, 60), differs(1, 60))
}

test "a trailer that matches ends the batch, even before a call" {
  expect summary([header_bytes(), call(1), trailer_bytes(1, 60), call(9) + trailer_bytes(5, 100)])
    == ("header, call 1, trailer, comes after the trailer", (1, 60), :agrees)
}

test "a trailer that doesn't match ends the batch if a header is next" {
  next_batch = next_header + call(3) + trailer_bytes(1, 60)
  expect summary([header_bytes(), call(1), trailer_bytes(2, 120), hex("00 00 00 00"), next_batch])
    == ("header, call 1, trailer, padding, comes after the trailer", (1, 60), differs(1, 60))
}

test "two batches are read as one if the trailer between them is lost" {
  parts = [header_bytes(), call(1), next_header, call(2), trailer_bytes(1, 60)]
  expect summary(parts)
    == ("header, call 1, a stray header, call 2, trailer", (2, 120), differs(-1, -60))
  expect salvage(parts.flat_map(part => part)).pieces[0].content
    == :header(Header { switch_id: 7, batch_number: 300 })
}

test "one total that matches doesn't end the batch" {
  stray = each(trailer_bytes(1, 61), trailer_bytes(2, 60))
  expect summary([call(1), stray, call(2)])
    == ("call 1, a stray trailer, call 2", (2, 120), :no_trailer)
}

test "a stray isn't compared, even if the calls after it make its totals right" {
  expect summary([call(1), trailer_bytes(2, 120), call(2)])
    == ("call 1, a stray trailer, call 2", (2, 120), :no_trailer)
}

test "damage after a trailer doesn't decide whether it ends the batch" {
  damage = each(hex("42"), copy header_bytes()[..5], copy call(2)[..20])
  old_trailer = trailer_bytes(5, 100)
  expect outline_parts([old_trailer + damage, call(3)]) == "a stray trailer, call 3"
  expect outline_parts([old_trailer, damage]) == "trailer, comes after the trailer"
  expect outline_parts([old_trailer, damage + header_bytes() + call(3)])
    == "trailer, comes after the trailer"
}
