// The lemma that `shifted` is proved with.

part of amount

// More zeros never bring a number nearer to 0.
proof fn zeros_add_size(units: Int, fewer: Int, more: Int) {
  require fewer <= more
  claim if units >= 0 {
    units * pow10(more) >= units * pow10(fewer)
  } else {
    units * pow10(more) <= units * pow10(fewer)
  }
}
