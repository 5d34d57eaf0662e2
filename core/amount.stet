// Exact decimal arithmetic. Each function that returns an optional returns none for a number that
// would have too many digits.

part proofs/amount

import json
import ./exact { added, digits_in, multiplied, padded, rounded, spelled, subtracted, within_limit }

// How many digits a number may have when it's written plainly, counting a 0 before its point.
pub const max_digits = 36

const max_units: i128 = 999_999_999_999_999_999_999_999_999_999_999_999

// 9.90 is 990 units, with 2 places.
pub data Amount { units: i128, places: Int }
  where -max_units <= units <= max_units and 0 <= places < max_digits

pub fn Amount.zero() -> Amount { Amount { units: 0, places: 0 } }

fn fitted(units: i128, places: Int) -> Amount? {
  claim result == within_limit(units, places)

  if -max_units <= units <= max_units and 0 <= places < max_digits {
    Amount { units, places }
  } else {
    none
  }
}

// Returns the units with `count` zeros after them, or none if that's too large for an i128. An i128
// has room for over 100 times `max_units`, so adding an amount couldn't bring that within the
// limit.
fn shifted(units: i128, count: Int) -> i128? {
  spec exact = units * pow10(count)

  claim if result is some(product) {
    product == exact
  } else {
    not i128.min_value() <= exact <= i128.max_value()
  }

  if units == 0 { return 0 }  // Any other number overflows within 39 passes.
  var product = units
  for done in 0..count {
    invariant product == units * pow10(done)

    proof zeros_add_size(units, done + 1, count)
    product = try product.checked_mul(10)
  }

  product
}

pub fn Amount.plus(self, other: Amount) -> Amount? {
  claim result == added(self, other)

  places = max(@places, other.places)
  left = try shifted(@units, places - @places)
  right = try shifted(other.units, places - other.places)
  fitted(try left.checked_add(right), places)
}

pub fn Amount.minus(self, other: Amount) -> Amount? {
  claim result == subtracted(self, other)

  @plus(Amount { units: -other.units, places: other.places })
}

pub fn Amount.times(self, other: Amount) -> Amount? {
  claim result == multiplied(self, other)

  fitted(try @units.checked_mul(other.units), @places + other.places)
}

// A tie goes away from zero.
pub fn Amount.round(self, places: Size) -> Amount? {
  claim result == rounded(self, places)

  // Nobody gains or loses more than half of the last place, and padding changes nothing.
  claim if result is some(near) {
    common = max(places, @places)
    step = pow10(common - places)
    near.places == places and -step <= 2 * (padded(near, common) - padded(self, common)) <= step
  }

  if places >= @places { return fitted(try shifted(@units, places - @places), places) }
  step = shifted(1, @places - places) else panic("an amount has too few places to overflow")
  fitted(try @units.div_round(step, :half_up), places)
}

pub fn Amount.read(number: json.Number) -> Amount? {
  claim result == spelled(number.source)

  source = number.source.bytes
  end = source.find_where(byte => byte is 'e' | 'E') else source.size
  exponent = if end == source.size {
    0
  } else {
    source[end + 1..].to_int() else panic("Value.of_digits refuses so large an exponent")
  }

  decimals = max(end - source[..end].find_or_end('.') - 1, 0)
  places = decimals - exponent

  size = try read_digits(source[..end])
  units = if source.first() == '-' { -size } else { size }
  if places >= 0 { fitted(units, places) } else { fitted(try shifted(units, -places), 0) }
}

// Reads the digits as one whole number, and skips a sign or a point.
fn read_digits(bytes: [u8]) -> i128? {
  claim if result is some(units) {
    units == digits_in(bytes) and units <= max_units
  } else {
    digits_in(bytes) > max_units
  }

  var units: i128 = 0
  for at, byte in bytes {
    invariant units == digits_in(bytes[..at]) and units <= max_units

    if byte.is_digit() { units = units * 10 + i128(byte - '0') }
    if units > max_units { return none }
  }

  units
}

// Writes the amount with all its places, no exponent and no minus sign on zero.
pub fn Amount.plain(self) -> Text {
  claim spelled(result) == self
  claim (result[0] == '-') == (@units < 0)
  claim every byte in result.bytes { byte is '-' | '.' | '0'..='9' }

  var out = if @units < 0 { "-" } else { "" }
  add_digits(edit out, @units.abs(), @places)
  out
}

// `places` is how many of the last digits come after a point.
fn add_digits(edit out: Text, units: i128, places: Size) {
  require units >= 0

  spec before = (old out).bytes

  claim before.is_prefix_of(out.bytes) and out.size > before.size
  claim every at in before.size..out.size {
    if places > 0 and at == out.size - 1 - places { out[at] == '.' } else { '0' <= out[at] <= '9' }
  }

  claim out.size - 1 - places > before.size or places == 0
  claim if digits_in(before) == 0 { digits_in(out.bytes) == units }

  // allow(may-not-terminate): each call is for one digit fewer.
  if units >= 10 or places > 0 { add_digits(edit out, units / 10, max(places - 1, 0)) }
  if places == 1 { out.push('.') }
  out.push('0' + u8(units % 10))
}

// Writes the amount plainly, with `gap` between each three whole digits and `point` for its point.
pub fn Amount.grouped(self, gap: Str, point: Str) -> Text {
  plain = @plain()
  (whole, fraction) = plain.trim_prefix("-").cut('.')
  var out = if @units < 0 { "-" } else { "" }
  for at in 0..whole.size {
    if at > 0 and (whole.size - at) % 3 == 0 { out.add(gap) }
    out.add(whole[at..at + 1])
  }

  if fraction is some(digits) { out.add("{point}{digits}") }
  out
}

pub fn Amount.number(self) -> json.Number {
  claim spelled(result.source) == self

  json.Number.of(@plain()) else panic("JSON allows any number that's written plainly")
}
