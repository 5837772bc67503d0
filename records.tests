import ./helpers { Form, call_bytes, call_with_cause, element, header_bytes, hex, trailer_bytes }

const sequence = "82 01 2A"
const parties = "A3 0A 84 04 55 05 01 F0 85 02 21 43"
const start_time = "87 0A 20 27 01 06 09 30 15 2B 01 00"
const timing = "A6 12 {start_time} 88 04 00 00 20 5C"

fn call_in(bytes: [u8]) -> Call {
  Parsed { record, end, .. } = parse(bytes, 0)
  expect end == bytes.size
  :call(call) = record else panic("not a call")
  call
}

fn call_with(fields: Str) -> Call { call_in(element(0xE2, hex(fields))) }

test "a call, worked by hand" {
  call = call_in(hex("E2 26 {sequence} {parties} {timing} 89 01 10"))
  expect call.sequence == 42 and call.seconds == 125 and call.release_cause == :code(16)
  expect call.calling.digits[..call.calling.size] == "5550100".bytes
  expect call.called.digits[..call.called.size] == "1234".bytes
  expect call.start_time == LocalTime { unix_seconds: 1_799_224_215, utc_offset_minutes: 60 }
}

test "a record means the same in every form of length" (seconds: Seconds, form: Form) {
  plain = call_with("{sequence} {parties} {timing}")
  expect call_in(call_bytes(42, seconds, form)) == Call { ..plain, seconds }
  expect parse(header_bytes(form), 0).record == :header(Header { switch_id: 7, batch_number: 300 })
  expect parse(trailer_bytes(3, seconds, form), 0).record == :trailer(Totals { calls: 3, seconds })
}

test "a required field that's missing is named" {
  expect call_with("{parties} {timing}") fails :missing(:sequence)
  expect call_with("{sequence} {timing} {parties}") fails :missing(:parties)
  expect call_with("{sequence} A3 03 85 01 21 {timing}") fails :missing(:calling)
  expect call_with("{sequence} A3 03 84 01 21 {timing}") fails :missing(:called)
  expect call_with("{sequence} {parties}") fails :missing(:timing)
  expect call_with("{sequence} {parties} A6 06 88 04 00 00 20 5C") fails :missing(:start_time)
  expect call_with("{sequence} {parties} A6 0C {start_time}") fails :missing(:duration)
  expect parse(hex("E1 03 80 01 07"), 0) fails :missing(:batch_number)
  expect parse(hex("E3 03 8A 01 07"), 0) fails :missing(:total_seconds)
}

test "a required field that's invalid is named" {
  expect call_with("82 01 FF {parties} {timing}") fails :invalid(:sequence)
  expect call_with("{sequence} A3 05 84 00 85 01 21 {timing}") fails :invalid(:calling)
  expect call_with("{sequence} A3 06 84 01 21 85 01 DD {timing}") fails :invalid(:called)
  expect call_with("{sequence} {parties} {timing.replace("01 06", "02 30")}") fails :invalid(
    :start_time
  )
  expect call_with("{sequence} {parties} A6 0E {start_time} 88 00") fails :invalid(:duration)
  expect parse(hex("E3 06 8A 01 FF 8B 01 00"), 0) fails :invalid(:call_count)
}

test "lengths have to agree with each other" {
  expect call_in(hex("E2 24 {sequence} {parties} {timing}")) fails :bad_length(:call)
  expect call_in(hex("E2 22 {sequence} {parties} {timing}")) fails :bad_length(:timing)
  expect call_in(hex("E2 24 {sequence} {parties} {timing} 00")) fails :bad_end(:call)
  expect call_with("{sequence} {parties.replace("0A", "1E")} {timing}") fails :bad_end(:parties)
  expect call_with("{sequence} {parties} {timing} 90 02 00") fails :bad_length(:vendor_field)
}

test "a second duration is damage, since either could be the real one" {
  expect call_with(
    "{sequence} {parties} {timing.replace("A6 12", "A6 18")} 88 04 00 00 00 1C"
  ) fails :bad_end(:timing)
  expect call_with("{sequence} {parties} {timing} {timing}") fails :bad_end(:call)
}

test "a call is billable without a readable release cause" {
  expect call_in(call_bytes(1, 60)).release_cause == :absent
  expect call_in(call_with_cause(127)).release_cause == :code(127)
  extra = each("89 00", "89 01 00", "89 01 80", "89 02 00 80")
  expect call_in(call_bytes(1, 60, extra: extra)).release_cause == :unreadable
}

test "vendor fields are skipped, if their tags rise" {
  expect call_in(call_bytes(1, 60, extra: "90 00 9E 02 E2 FF")) == call_in(call_bytes(1, 60))
  expect parse(hex("E1 08 80 01 07 81 01 08 91 00"), 0) succeeds
  expect parse(hex("E3 08 8A 01 07 8B 01 08 91 00"), 0) succeeds
  extra = each("91 00 90 00", "90 00 90 00", "8F 00", "9F 00")
  expect call_in(call_bytes(1, 60, extra: extra)) fails :bad_end(:call)
}

test "a vendor field holds up to 255 bytes" {
  expect call_in(call_bytes(1, 60, extra: "90 81 FF" + " 00".repeat(255))) succeeds
  expect call_in(call_bytes(1, 60, extra: "90 82 01 00" + " 00".repeat(256))) fails :bad_length(
    :vendor_field
  )
}

test "only three tags begin a record" {
  expect parse(hex(each("00", "30 00", "E4 00", sequence)), 0) fails :not_a_record
}
