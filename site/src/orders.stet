// A machine's standing orders, which the Clerk takes.
import ./machine { Count }
import ./seeds { Seed }
import ./shop { Ware, max_machines }

// The mint's own starting numbers are shorter than this, so no limit melts a run at its start.
pub const lowest_limit = 6

pub type Limit = Int where it >= lowest_limit
pub type MachineCount = Int where 0 <= it <= max_machines

// An order is off while it's none.
pub data Orders {
  // The machine buys up to this many of each ware.
  absorbers: Count? = none,
  swappers: Count? = none,
  machines: MachineCount? = none,
  // It gives up on a balance of this many digits.
  limit: Limit? = none,
  // Its later runs start from this.
  start: Seed? = none,
} where starts_below(start, limit)

fn starts_below(start: Seed?, limit: Limit?) -> Bool {
  (start else return true).length() < (limit else return true)
}

pub fn Orders.is_blank(self) -> Bool { self == Orders {} }

pub fn Orders.wanted(self, ware: Ware) -> Count? {
  // The claims on ordered purchases go through this, so they wouldn't notice two wares mixed up.
  claim result == [@absorbers, @swappers, @machines][Int(ware)]

  match ware {
    :absorber => @absorbers
    :swapper => @swappers
    :machine => @machines
  }
}
