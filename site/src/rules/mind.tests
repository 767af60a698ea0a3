fn after_steering(touch: Touch, angle: F32) -> Mind {
  var mind = Mind { heading: direction(angle) }
  for _ in 0..120 { mind.steer(touch, 0) }
  mind
}

fn flat(level: Level) -> Touch {
  Touch { here: level, left: level, right: level, above: level, below: level }
}

test "a cell turns up a slope and speeds up, whichever way it began" {
  angle = F32(each(0..6))
  rightward = after_steering(Touch { ..flat(20_000), left: 18_000, right: 22_000 }, angle)
  expect rightward.heading.x > 0.99 and rightward.stride().x > 4 * idle_speed

  upward = after_steering(Touch { ..flat(20_000), above: 22_000, below: 18_000 }, angle)
  expect upward.heading.y < -0.99
}

test "with no slope a cell has nothing to follow, however much attractant there is" (level: Level) {
  mind = after_steering(flat(level), 1)
  expect mind.arousal == 0 and mind.heading.dot(direction(1)) > 0.999
}
