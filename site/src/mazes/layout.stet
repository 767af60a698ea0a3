// The mazes that a person can choose from.
import ./maze { Maze }
import ./rings
import ./trials
import ./warren

pub table Layout | title: Str    | is_random: Bool | is_blank: Bool {
  warren         | "Warren"      | true            | false
  doorways       | "Doorways"    | false           | false
  mirage         | "Mirage"      | false           | false
  delta          | "Delta"       | false           | false
  rings          | "Rings"       | true            | false
  open_dish      | "Open dish"   | false           | true
  solid_block    | "Solid block" | false           | true
}

pub table question(layout: Layout) -> Str {
  :warren      => "A winding way, three empty rooms, and no map. How many will get through?"
  :doorways    => "Six doors that look alike. How deep must a dead end be to fool a crowd?"
  :mirage      => "One way leads to the reservoir. The other is only very, very roomy."
  :delta       => "The front divides at every fork. Do the tips with reservoirs draw more?"
  :rings       => "From the middle outward, with a reservoir on each side."
  :open_dish   => "Draw your own walls and reservoirs, and then release the cells."
  :solid_block => "Dig your own passages, and see if you can fool the cells."
}

pub fn Layout.build(self, seed: u32) -> Maze {
  match self {
    :warren => warren.build(seed)
    :doorways => trials.doorways()
    :mirage => trials.mirage()
    :delta => trials.delta()
    :rings => rings.build(seed)
    :open_dish => trials.open_dish()
    :solid_block => trials.solid_block()
  }
}
