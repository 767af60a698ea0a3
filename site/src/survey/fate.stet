// What can have become of a cell.

pub table Fate | title: Str {
  climbing     | "Climbing a slope"
  straggling   | "Straggling"
  fooled       | "Fooled, in a dead end"
  arrived      | "Reached a reservoir"
}

// `counts` has the number of cells for each of `Fate.all`.
pub data FateCounts { counts: [Size; 4] }

pub fn FateCounts.cell_count(self) -> Int { @counts.sum() }

pub fn FateCounts.count_of(self, fate: Fate) -> Size { @counts[Int(fate)] }
