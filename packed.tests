import ./helpers { hex }

fn dialed(packed: Str) -> Text? {
  number = try phone_number(hex(packed))
  expect number.digits[number.size] == 0
  number.digits[..number.size].utf8_lossy()
}

test dialed {
  "21 43"                            => some("1234")
  "10 F2"                            => some("012")
  "F0"                               => some("0")
  "1A 00 FB"                         => some("*100#")
  "10 32 54 76 98 10 32 54 76 98"    => some("01234567890123456789")
  "10 32 54 76 98 10 32 54 76 98 F0" => none
  ""                                 => none
  "FF"                               => none
  "21 FF"                            => none
  "F1 32"                            => none
  "21 3F"                            => none
  "2C"                               => none
  "E2"                               => none
}

// The expected times are from `date -d`.
test "a time is converted to UTC, and keeps its zone" {
  expect local_time(hex("2027 01 06 09 30 15 2B 0000")) == at(1_799_227_815, 0)
  expect local_time(hex("2027 01 06 09 30 15 2B 0545")) == at(1_799_207_115, 345)
  expect local_time(hex("2028 02 29 23 59 59 2D 0330")) == at(1_835_494_199, -210)
  expect local_time(hex("0000 01 01 00 00 00 2B 1400")) == at(-62_167_269_600, 840)
  expect local_time(hex("9999 12 31 23 59 59 2D 1400")) == at(253_402_351_199, -840)
}

fn at(unix_seconds: Int, offset: Int) -> LocalTime {
  LocalTime { unix_seconds, utc_offset_minutes: offset }
}

test "a time that no clock shows is refused" {
  packed = each(
    "2027 02 29 09 30 15 2B 0000",
    "2100 02 29 09 30 15 2B 0000",
    "2027 04 31 09 30 15 2B 0000",
    "2027 13 01 09 30 15 2B 0000",
    "2027 00 01 09 30 15 2B 0000",
    "2027 01 00 09 30 15 2B 0000",
    "2027 01 06 24 00 00 2B 0000",
    "2027 01 06 09 60 15 2B 0000",
    "2027 01 06 09 30 60 2B 0000",
    "202A 01 06 09 30 15 2B 0000",
    "2027 01 06 09 30 15 20 0000",
    "2027 01 06 09 30 15 2B 1401",
    "2027 01 06 09 30 15 2B 0060",
    "2027 01 06 09 30 15 2B 00",
    "2027 01 06 09 30 15 2B 0000 00",
  )

  expect local_time(hex(packed)) is none
}

test duration {
  hex("00 00 00 0C")    => some(0)
  hex("00 10 20 3C")    => some(3723)
  hex("09 95 95 9C")    => some(359_999)
  hex("10 00 00 0C")    => none
  hex("00 06 00 0C")    => none
  hex("00 00 06 0C")    => none
  hex("00 00 00 AC")    => none
  hex("00 00 00 1D")    => none
  hex("00 10 00 00")    => none
  hex("00 00 1C")       => none
  hex("00 00 00 1C 00") => none
  hex("")               => none
}
