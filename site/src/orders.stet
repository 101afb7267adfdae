// A machine's standing orders, which the Clerk takes.
import ./count { Count }
import ./number { one_spelling }
import ./seeds { Seed, seed_after }
import ./shop { Ware, max_machines }

// The mint's own starting numbers are shorter than this, so no limit melts a run at its start.
pub const lowest_limit = 6

pub type Limit = Int where it >= lowest_limit
pub type MachineCount = Int where 0 <= it <= max_machines

// An order is off while it's none.
pub data Orders {
  // The machine buys up to this many of each ware.
  absorbers: Count? = none,
  swappers: Count? = none,
  machines: MachineCount? = none,
  // It gives up on a balance of this many digits.
  limit: Limit? = none,
  // Its later runs start from this.
  start: Seed? = none,
  // They count up from `start` to this, and then go round again.
  count_to: Seed? = none,
} where starts_below(start, limit) and starts_below(count_to, limit) and counts_up(start, count_to)

fn starts_below(start: Seed?, limit: Limit?) -> Bool {
  (start else return true).length() < (limit else return true)
}

fn counts_up(start: Seed?, count_to: Seed?) -> Bool {
  last = count_to else return true
  start is some(first) and first.is_below(last)
}

pub fn Orders.is_blank(self) -> Bool { self == Orders {} }

pub fn Orders.wanted(self, ware: Ware) -> Count? {
  // The claims on ordered purchases go through this, so they wouldn't notice two wares mixed up.
  claim result == [@absorbers, @swappers, @machines][Int(ware)]

  match ware {
    :absorber => @absorbers
    :swapper => @swappers
    :machine => @machines
  }
}

// A count's place is the number that the next run starts from. Orders that don't count have none.
pub fn Orders.allows_place(self, place: Seed?) -> Bool {
  last = @count_to else return place is none
  @start is some(first)
    and place is some(seed)
    and not seed.is_below(first)
    and not last.is_below(seed)
}

pub fn Orders.first_place(self) -> Seed? {
  if @count_to is none { none } else { @start }
}

// A count goes round after its last number. Until then it goes up, and misses out only palindromes.
pub fn Orders.place_after(self, place: Seed?) -> Seed? {
  proved require @allows_place(place)

  claim @allows_place(result)
  claim if place is not none and place == @count_to { result == @start }
  claim if place != @count_to and place is some(seed) {
    result is some(next)
      and next.value() > seed.value()
      and every other: Seed { not (seed.value() < other.value() < next.value()) }
  }

  proof if place is some(seed) and @count_to is some(last) { one_spelling(seed, last) }
  if place == @count_to { @first_place() } else { seed_after(try place) }
}
