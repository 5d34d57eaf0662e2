// Exact decimal arithmetic. Each function that returns an optional returns none for a number that
// would have too many digits.

import json
import ./exact { added, multiplied, rounded, spelled, subtracted }

// How many digits a number may have when it's written plainly, counting a 0 before its point.
pub const max_digits = 36

const max_units: i128 = 999_999_999_999_999_999_999_999_999_999_999_999

// 9.90 is 990 units, with 2 places.
pub data Amount { units: i128, places: Int }
  where -max_units <= units <= max_units and 0 <= places < max_digits

pub fn Amount.zero() -> Amount { Amount { units: 0, places: 0 } }

fn fitted(units: i128, places: Int) -> Amount? {
  if -max_units <= units <= max_units and 0 <= places < max_digits {
    Amount { units, places }
  } else {
    none
  }
}

// Returns the units with `count` zeros after them, or none if that's too large for an i128. An i128
// has room for over 100 times `max_units`, so adding an amount couldn't bring that within the
// limit.
fn shifted(units: i128, count: Int) -> i128? {
  if units == 0 { return 0 }  // Any other number overflows within 39 passes.
  var product = units
  for _ in 0..count { product = try product.checked_mul(10) }
  product
}

pub fn Amount.plus(self, other: Amount) -> Amount? {
  claim result == added(self, other)

  places = max(@places, other.places)
  left = try shifted(@units, places - @places)
  right = try shifted(other.units, places - other.places)
  fitted(try left.checked_add(right), places)
}

pub fn Amount.minus(self, other: Amount) -> Amount? {
  claim result == subtracted(self, other)

  @plus(Amount { units: -other.units, places: other.places })
}

pub fn Amount.times(self, other: Amount) -> Amount? {
  claim result == multiplied(self, other)

  fitted(try @units.checked_mul(other.units), @places + other.places)
}

// A tie goes away from zero.
pub fn Amount.round(self, places: Size) -> Amount? {
  claim result == rounded(self, places)

  if places >= @places { return fitted(try shifted(@units, places - @places), places) }
  step = shifted(1, @places - places) else panic("an amount has too few places to overflow")
  fitted(try @units.div_round(step, :half_up), places)
}

pub fn Amount.read(number: json.Number) -> Amount? {
  claim result == spelled(number.source)

  source = number.source.bytes
  end = source.find_where(byte => byte is 'e' | 'E') else source.size
  exponent = if end == source.size { 0 } else { try source[end + 1..].to_int() }
  decimals = max(end - source[..end].find_or_end('.') - 1, 0)
  places = try decimals.checked_sub(exponent)

  size = try read_digits(source[..end])
  units = if source.first() == '-' { -size } else { size }
  if places >= 0 { fitted(units, places) } else { fitted(try shifted(units, -places), 0) }
}

// Reads the digits as one whole number, and skips a sign or a point.
fn read_digits(bytes: [u8]) -> i128? {
  var units: i128 = 0
  for byte in bytes {
    if byte.is_digit() { units = units * 10 + i128(byte - '0') }
    if units > max_units { return none }
  }

  units
}

// Writes the amount with all its places, no exponent and no minus sign on zero.
pub fn Amount.plain(self) -> Text {
  var out = if @units < 0 { "-" } else { "" }
  add_digits(edit out, @units.abs(), @places)
  out
}

// `places` is how many of the last digits come after a point.
fn add_digits(edit out: Text, units: i128, places: Int) {
  // allow(may-not-terminate): each call is for one digit fewer.
  if units >= 10 or places > 0 { add_digits(edit out, units / 10, max(places - 1, 0)) }
  if places == 1 { out.push('.') }
  out.push('0' + u8(units % 10))
}

// Writes the amount plainly, with `gap` between each three whole digits and `point` for its point.
pub fn Amount.grouped(self, gap: Str, point: Str) -> Text {
  plain = @plain()
  (whole, fraction) = plain.trim_prefix("-").cut('.')
  var out = if @units < 0 { "-" } else { "" }
  for at in 0..whole.size {
    if at > 0 and (whole.size - at) % 3 == 0 { out.add(gap) }
    out.add(whole[at..at + 1])
  }

  if fraction is some(digits) { out.add("{point}{digits}") }
  out
}

pub fn Amount.number(self) -> json.Number {
  json.Number.of(@plain()) else panic("JSON allows any number that's written plainly")
}
