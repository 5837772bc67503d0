// Decodes the values that are packed two digits to a byte: phone numbers, times and durations.

import time
import ./layout

export const max_digits = 20

// A phone number as it was dialed. `digits` holds ASCII for 0 to 9, * and #, and always has a zero
// byte after them, so it can be used as a C string.
pub data PhoneNumber { digits: [u8; max_digits + 1], size: Size }
  where 1 <= size <= max_digits and digits[size] == 0

// An instant, and the zone of the switch's clock then, which pricing by time of day needs.
pub data LocalTime { unix_seconds: Int, utc_offset_minutes: Int }

// Up to 99:59:59, which is the most that the packed form holds.
pub type Seconds = Int where 0 <= it < 100 * 3600

const keypad: [u8] = "0123456789*#"
const filler: u8 = 0xF
const plus_sign: u8 = 0xC

// No zone is further from UTC than this.
const max_offset_minutes = 14 * 60

// Decodes telephony BCD, in which the low half of each byte comes first, and a filler takes the
// last half if the number of digits is odd.
pub fn phone_number(bytes: [u8]) -> PhoneNumber? {
  claim (result is not none) == layout.is_phone_number(bytes)
  claim if result is some(number) { layout.spells_phone_number(bytes, number) }

  if not 1 <= bytes.size <= max_digits / 2 { return none }
  size = 2 * bytes.size - Int(bytes[bytes.size - 1] >> 4 == filler)

  var digits = [u8(0); max_digits + 1]
  for i in 0..size {
    half = if i % 2 == 0 { bytes[i / 2] & 0xF } else { bytes[i / 2] >> 4 }
    digits[i] = try keypad.get(half)
  }

  PhoneNumber { digits, size }
}

// Decodes YYYYMMDDhhmmss in local time, then an ASCII + or -, and then the zone's offset as hhmm.
pub fn local_time(bytes: [u8]) -> LocalTime? {
  claim (result is not none) == layout.is_time(bytes)
  claim if result is some(local) { layout.spells_time(bytes, local) }

  [century, year, month, day, hour, minute, second, sign, zone_hours, zone_minutes] =
    bytes else return none

  full_year = (try two_digits(century)) * 100 + (try two_digits(year))
  date = try time.Date.of(full_year, try two_digits(month), try two_digits(day))
  since_midnight = try clock_seconds(hour, minute, second)
  if since_midnight >= 24 * 3600 { return none }

  offset = try utc_offset_minutes(sign, zone_hours, zone_minutes)
  LocalTime {
    unix_seconds: date.day_number() * 24 * 3600 + since_midnight - offset * 60,
    utc_offset_minutes: offset,
  }
}

// Decodes signed packed decimal, whose eight halves are a zero, hhmmss and a plus sign. Neither
// padding nor a record's tag ends with that sign, so they can't complete a duration that was cut
// short.
pub fn duration(bytes: [u8]) -> Seconds? {
  claim (result is not none) == layout.is_duration(bytes)
  claim if result is some(seconds) { layout.spells_duration(bytes, seconds) }
  claim every seconds: Seconds {
    if layout.spells_duration(bytes, seconds) { result == seconds }
  }

  [a, b, c, d] = bytes else return none
  if a >> 4 != 0 or d & 0xF != plus_sign { return none }
  clock_seconds(straddling(a, b), straddling(b, c), straddling(c, d))
}

// Returns the two halves that meet where these bytes do.
fn straddling(left: u8, right: u8) -> u8 { (left & 0xF) * 16 + (right >> 4) }

fn utc_offset_minutes(sign: u8, hours: u8, minutes: u8) -> Int? {
  distance = (try clock_seconds(hours, minutes, 0)) / 60
  if distance > max_offset_minutes { return none }
  match sign {
    '+' => distance
    '-' => -distance
    else => none
  }
}

fn clock_seconds(hours: u8, minutes: u8, seconds: u8) -> Seconds? {
  (h, m, s) = (try two_digits(hours), try two_digits(minutes), try two_digits(seconds))
  if m < 60 and s < 60 { h * 3600 + m * 60 + s } else { none }
}

fn two_digits(byte: u8) -> Int? {
  (tens, ones) = (Int(byte >> 4), Int(byte & 0xF))
  if tens <= 9 and ones <= 9 { tens * 10 + ones } else { none }
}
