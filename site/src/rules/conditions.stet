// What a student can vary from one run to the next.
import ./attractant { Level }

// `most` is the most that a cell eats in a step.
pub table Appetite | title: Str | most: Level {
  zero             | "None"     | 0
  quarter          | "Quarter"  | 800
  normal           | "Normal"   | 3200
  fourfold         | "Fourfold" | 12_800
}

// `seeps` is how many times the attractant seeps in each step. The faster it spreads, the farther
// ahead a crowd can sense.
pub table Spread | title: Str | seeps: Size {
  quarter        | "Quarter"  | 1
  normal         | "Normal"   | 4
  double         | "Double"   | 8
}

// `cells` is how many are released at the start.
pub table Crowd | cells: Size {
  small         | 500
  medium        | 2000
  large         | 6000
}

pub data Conditions {
  appetite: Appetite = :normal,
  spread: Spread = :normal,
  crowd: Crowd = :large,
}
