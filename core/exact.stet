// Arithmetic as it's done on paper, where nothing overflows. Only claims use this module. Each
// amount is none if it's past the limit.

import ./amount { Amount }

// Written plainly, a number has its units' digits, and at least one more digit than its places.
pub spec fn within_limit(units: Int, places: Int) -> Amount? {
  bound = 1_000_000_000_000_000_000 * 1_000_000_000_000_000_000
  if -bound < units < bound and 0 <= places and places + 1 <= 36 {
    Amount { units: i128(units), places }
  } else {
    none
  }
}

// The amount's units when it's padded with zeros to this many places.
pub spec fn padded(amount: Amount, places: Int) -> Int {
  amount.units * pow10(places - amount.places)
}

pub spec fn added(a: Amount, b: Amount) -> Amount? {
  places = max(a.places, b.places)
  within_limit(padded(a, places) + padded(b, places), places)
}

pub spec fn subtracted(a: Amount, b: Amount) -> Amount? {
  places = max(a.places, b.places)
  within_limit(padded(a, places) - padded(b, places), places)
}

pub spec fn multiplied(a: Amount, b: Amount) -> Amount? {
  within_limit(a.units * b.units, a.places + b.places)
}

// Starts from 0, and adds each term in order.
pub spec fn total_of(terms: [Amount?]) -> Amount? {
  if terms.size == 0 { return within_limit(0, 0) }
  before = total_of(terms[..terms.size - 1]) else return none
  last = terms[terms.size - 1] else return none
  added(before, last)
}

// Digits are dropped after adding half of the last place that's kept, whatever the sign.
pub spec fn rounded(amount: Amount, places: Int) -> Amount? {
  if places >= amount.places { return within_limit(padded(amount, places), places) }
  step = pow10(amount.places - places)
  size = (2 * max(amount.units, -amount.units) + step) / (2 * step)
  within_limit(if amount.units < 0 { -size } else { size }, places)
}

// The amount that a JSON number spells.
pub spec fn spelled(source: [u8]) -> Amount? {
  end = source.find_where(byte => byte is 'e' | 'E') else source.size
  exponent =
    parsed_int(if end == source.size { "0".bytes } else { source[end + 1..] }) else return none
  places = decimals_in(source[..end]) - exponent
  size = digits_in(source[..end]) * pow10(-places)
  within_limit(if source.first() == '-' { -size } else { size }, max(places, 0))
}

// How many digits come after the point.
pub spec fn decimals_in(bytes: [u8]) -> Int { max(bytes.size - bytes.find_or_end('.') - 1, 0) }

// All the digits, as one whole number.
pub spec fn digits_in(bytes: [u8]) -> Int {
  claim result >= 0

  last = bytes.last() else return 0
  before = digits_in(bytes[..bytes.size - 1])
  if '0' <= last <= '9' { 10 * before + Int(last - '0') } else { before }
}
