// The model's arithmetic, on numbers of any size. It calls nothing of the package's.

import big { Integer }

// The number is `digits` with a point before the last `places` of them.
pub data Figure { digits: Integer, places: Int }

fn ten_to(power: Int) -> Integer { Integer.from_int(10).pow(power) }

// Reads a JSON number, whose exponent has to be small.
pub fn Figure.read(source: Str) -> Figure {
  lowered = source.lower_ascii()
  (mantissa, exponent) = lowered.cut('e')
  (whole, fraction) = mantissa.cut('.')
  digits = Integer.parse_decimal(whole + (fraction else "")) else panic("{source} isn't a number")
  places = (fraction else "").size - ((exponent else "0").to_int() else panic("a bad exponent"))
  Figure { digits: digits.mul(ten_to(max(-places, 0))), places: max(places, 0) }
}

pub fn Figure.plain(self) -> Text {
  all = @digits.abs().decimal().pad_start(@places + 1, '0')
  (whole, fraction) = (all[..all.size - @places], all[all.size - @places..])
  "{if @digits.negative { "-" } else { "" }}{whole}{if @places > 0 { "." } else { "" }}{fraction}"
}

pub fn Figure.fits(self) -> Bool { @plain().bytes.count(byte => byte.is_digit()) <= 36 }

pub fn Figure.plus(self, other: Figure) -> Figure {
  if @places < other.places { return other.plus(self) }
  Figure { digits: @digits.add(other.digits.mul(ten_to(@places - other.places))), places: @places }
}

pub fn Figure.minus(self, other: Figure) -> Figure {
  @plus(Figure { digits: other.digits.neg(), places: other.places })
}

pub fn Figure.times(self, other: Figure) -> Figure {
  Figure { digits: @digits.mul(other.digits), places: @places + other.places }
}

// Looks at the first digit that's dropped, as one would by hand.
pub fn Figure.round(self, places: Int) -> Figure {
  long = @plus(Figure { digits: Integer.from_int(0), places: places + 1 })
  all = long.digits.abs().decimal().pad_start(long.places + 1, '0')
  kept = all.size - (long.places - places)
  size = Figure.read(all[..kept]).digits.add_int(if all[kept] >= '5' { 1 } else { 0 })
  Figure { digits: if @digits.negative { size.neg() } else { size }, places }
}

pub fn Figure.grouped(self, gap: Str, point: Str) -> Text {
  if @digits.negative {
    return "-" + Figure { ..self, digits: @digits.abs() }.grouped(gap, point)
  }

  plain = @plain()
  (whole, fraction) = plain.cut('.')
  var groups = List<Text>(), end = whole.size
  while end > 0 {
    groups.insert(0, whole[max(end - 3, 0)..end])
    end -= 3
  }

  groups.join(gap) + if fraction is some(digits) { point + digits } else { "" }
}
