// Random numbers that a seed repeats. Every cell needs one at each step, so these keep to 32 bits,
// which JavaScript is quick at.

pub data Dice { state: u32 }

// A number that's at least 0 and less than 1.
pub fn Dice.roll(edit self) -> F32 {
  @state = @state +% 0x9e3779b9
  var bits = (@state ^ (@state >> 16)) *% 0x21f0aaad
  bits = (bits ^ (bits >> 15)) *% 0x735a2d97
  F32((bits ^ (bits >> 15)) >> 8) / 16_777_216
}

// The dice as they'll be after some more rolls.
pub spec fn Dice.after(self, rolls: Size) -> Dice {
  if rolls == 0 { return self }
  var dice = @after(rolls - 1)
  _ = dice.roll()
  dice
}

// What the next roll will be.
pub spec fn Dice.peek(self) -> F32 {
  var dice = self
  dice.roll()
}

// A whole number that's at least 0 and less than `limit`.
pub fn Dice.below(edit self, limit: Size) -> Size {
  require limit > 0

  (@roll() * F32(limit)).to_int_clamped(0, limit - 1)
}

test "rolls fall evenly" {
  var dice = Dice { state: 0 }, tenths = [0; 10]
  for _ in 0..10_000 { tenths[(dice.roll() * 10).to_int_clamped()] += 1 }
  expect tenths.all(count => 900 < count < 1100)
}
