// A party's share of some seats, and how the seats that it holds compare with that.
import ./fraction { Fraction }

// A party with `strength` of the council's `voters` is due strength ÷ voters of the `seats`.
pub data Share { strength: Int, voters: Int, seats: Int } where voters > 0

pub fn Share.exact(self) -> Fraction {
  claim result.numerator * @voters == @strength * @seats * result.denominator

  Fraction { numerator: @strength * @seats, denominator: @voters }
}

// What a party that holds this many seats has gained by rounding. A loss is negative.
pub fn Share.gain(self, held: Int) -> Fraction {
  claim result.denominator == @voters
  claim @strength * @seats + result.numerator == held * @voters

  Fraction { numerator: held * @voters - @exact().numerator, denominator: @voters }
}

// The whole numbers from `low` to `high`, both included.
pub data Bounds { low: Int, high: Int }

pub fn Share.fair_range(self) -> Bounds {
  claim result.low * @voters <= @strength * @seats < (result.low + 1) * @voters
  claim (result.high - 1) * @voters < @strength * @seats <= result.high * @voters

  Bounds { low: @exact().floor(), high: @exact().ceiling() }
}

pub fn Bounds.has(self, count: Int) -> Bool { @low <= count <= @high }

pub fn Bounds.excess(self, count: Int) -> Int { max(count - @high, 0) }

pub fn Bounds.shortfall(self, count: Int) -> Int { max(@low - count, 0) }

pub fn Bounds.text(self) -> Text {
  if @low == @high { "{@low}" } else { "{@low}–{@high}" }
}

// No party is called fairly treated while it's a whole seat or more from its share, and none is
// faulted for less. So a share that's a whole number allows only that number.
pub proof fn fair_means_less_than_a_seat_away(share: Share, held: Int) {
  spec distance = held * share.voters - share.strength * share.seats
  claim share.fair_range().has(held) == (-share.voters < distance < share.voters)
}
