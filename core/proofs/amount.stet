// Facts about powers of ten, and about the digits of a number that's written plainly.

part of amount

// More zeros never bring a number nearer to 0.
proof fn zeros_add_size(units: Int, fewer: Int, more: Int) {
  require fewer <= more
  claim if units >= 0 {
    units * pow10(more) >= units * pow10(fewer)
  } else {
    units * pow10(more) <= units * pow10(fewer)
  }

  pow10_grows(fewer, more)
}

proof fn digits_add_size(bytes: [u8], count: Int) {
  require 0 <= count <= bytes.size
  claim digits_in(bytes[..count]) <= digits_in(bytes)

  if count < bytes.size { digits_add_size(bytes[..bytes.size - 1], count) }
}
