// How a cell decides where to go. This module knows nothing of the maze, or even of where the cell
// is. All that it's given is a Touch.
import math { tau }
import shading { Vec2, abs, direction, mix, saturate }
import ./attractant { Level, full }
import ./dice { Dice }

// A cell has two kinds of receptor, and half of each kind are taken at these levels. The keen ones
// follow the last traces, and the dull ones still work where the keen ones are swamped.
const keen_level: F32 = 0.003 * full
const dull_level: F32 = 0.25 * full
const dull_share: F32 = 0.12

// A cell is fully roused when this much more of its receptors are taken in front than behind.
const rousing_contrast: F32 = 0.005

// Speeds are in tiles for each step, and turns in radians.
const idle_speed: F32 = 0.035
const roused_speed: F32 = 0.19
const sharpest_turn: F32 = 0.24
const wobble: F32 = 0.55

// The attractant under a cell, and at each of its four edges.
pub data Touch { here: Level, left: Level, right: Level, above: Level, below: Level }

// The level at the edge that faces one way.
pub fn Touch.level_toward(self, way: Vec2) -> F32 {
  beside = if way.x < 0 { @left } else { @right }
  beyond = if way.y < 0 { @above } else { @below }
  max(F32(@here) + abs(way.x) * F32(beside - @here) + abs(way.y) * F32(beyond - @here), 0)
}

// The share of that edge's receptors that are taken.
fn Touch.receptors_toward(self, way: Vec2) -> F32 {
  level = @level_toward(way)
  mix(level / (level + keen_level), level / (level + dull_level), dull_share)
}

// `heading` has a length of 1. `arousal` runs from 0 for a cell that feels no slope to 1 for one
// that's climbing a steep one. `vigor` is how fast it is, beside the fastest.
pub data Mind { heading: Vec2, arousal: F32 = 0, vigor: F32 = 1 }

// Most cells are nearly as fast as the fastest. The few slow ones fall behind the front, where
// there's nothing left to follow, and become stragglers.
pub fn Mind.new(edit dice: Dice) -> Mind {
  Mind { heading: direction(dice.roll() * tau), vigor: 1 - 0.5 * dice.roll().powi(8) }
}

// A cell reaches out on both sides of its front, compares each side with its back, and turns toward
// the better one. `whim` is a random number from -0.5 to 0.5.
pub fn Mind.steer(edit self, touch: Touch, whim: F32) {
  back = touch.receptors_toward(-@heading)
  aside = @heading.perpendicular()
  one_side = touch.receptors_toward(@heading * 0.8 + aside * 0.6) - back
  other_side = touch.receptors_toward(@heading * 0.8 - aside * 0.6) - back

  preference = (one_side - other_side) / rousing_contrast
  turn = sharpest_turn * preference / (1 + abs(preference)) + wobble * whim
  @heading = @heading.rotate(direction(turn)).normalize_or_zero()
  @arousal = mix(@arousal, saturate(max(one_side, other_side) / rousing_contrast), 0.03)
}

// How far the cell means to crawl in this step, in tiles.
pub fn Mind.stride(self) -> Vec2 {
  @heading * (mix(idle_speed, roused_speed, @arousal) * @vigor)
}
