// Exact fractions. Nothing that decides whether a party has its share is ever a float.

pub data Fraction { numerator: Int, denominator: Int } where denominator > 0

// The whole number just below the fraction, or the fraction itself if it's whole.
pub fn Fraction.floor(self) -> Int {
  claim result * @denominator <= @numerator < (result + 1) * @denominator

  @numerator.floor_div(@denominator)
}

// The whole number just above the fraction, or the fraction itself if it's whole.
pub fn Fraction.ceiling(self) -> Int {
  claim (result - 1) * @denominator < @numerator <= result * @denominator

  @numerator.ceil_div(@denominator)
}

// Writes a mixed number in lowest terms, such as "2 3/5", "3/5", "2" or "−1 1/2".
pub fn Fraction.text(self) -> Text {
  sign = if @numerator < 0 { "−" } else { "" }
  whole = @numerator.abs() / @denominator
  rest = @numerator.abs() % @denominator
  if rest == 0 { return "{sign}{whole}" }

  common = rest.gcd(@denominator)
  part = "{rest / common}/{@denominator / common}"
  if whole == 0 { "{sign}{part}" } else { "{sign}{whole} {part}" }
}

// Writes a gain or a loss, such as "+3/5".
pub fn Fraction.signed_text(self) -> Text {
  if @numerator > 0 { "+{@text()}" } else { @text() }
}

// This is only for placing marks on a drawing.
pub fn Fraction.approximate(self) -> F64 { F64(@numerator) / F64(@denominator) }
