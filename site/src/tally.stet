// What the machines did by themselves, added up for the welcome.
import ./shop { Ware }

pub data Tally {
  // Each press, absorb, purchase or melt is one move.
  moves: Int = 0,
  gems: Int = 0,
  // What their orders had them buy, and how many runs they melted.
  absorbers: Int = 0,
  swappers: Int = 0,
  machines: Int = 0,
  melts: Int = 0,
}

pub fn Tally.plus(self, other: Tally) -> Tally {
  Tally {
    moves: @moves + other.moves,
    gems: @gems + other.gems,
    absorbers: @absorbers + other.absorbers,
    swappers: @swappers + other.swappers,
    machines: @machines + other.machines,
    melts: @melts + other.melts,
  }
}

pub fn Tally.bought(self, ware: Ware) -> Int {
  match ware {
    :absorber => @absorbers
    :swapper => @swappers
    :machine => @machines
  }
}
