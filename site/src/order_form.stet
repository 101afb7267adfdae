// A machine's orders as a player types them, what can be wrong with those, and when to warn of a
// limit.
import ./count { Count }
import ./orders { Limit, MachineCount, Orders }
import ./seeds { Seed, SeedProblem, read_digits, read_seed }

pub data Draft {
  absorbers: Text = "",
  swappers: Text = "",
  machines: Text = "",
  limit: Text = "",
  start: Text = "",
  count_to: Text = "",
}

pub type Field = absorbers | swappers | machines | limit | start | count_to

pub type Problem =
  | not_a_count
  | too_large
  | too_many_machines
  | limit_too_low
  | bad_seed(SeedProblem)
  | start_reaches_limit(limit: Int)
  | count_without_start
  | count_not_upward

pub data BadEntry { field: Field, problem: Problem }

pub fn Draft.of(orders: Orders) -> Draft {
  Draft {
    absorbers: count_text(orders.absorbers),
    swappers: count_text(orders.swappers),
    machines: count_text(orders.machines),
    limit: count_text(orders.limit),
    start: orders.start?.text() else "",
    count_to: orders.count_to?.text() else "",
  }
}

fn count_text(count: Int?) -> Text {
  if count is some(number) { "{number}" } else { "" }
}

// Fails for the first bad entry. The engraver can cut `longest_seed` digits.
pub fn Draft.read(self, longest_seed: Int) -> Orders {
  absorbers = read_count(@absorbers, :absorbers)
  swappers = read_count(@swappers, :swappers)
  machines = read_machines(@machines)
  limit = read_limit(@limit)
  start = read_start(@start, :start, longest_seed, limit)
  count_to = read_start(@count_to, :count_to, longest_seed, limit)
  if count_to is some(last) {
    first = start else fail BadEntry { field: :count_to, problem: :count_without_start }
    if not first.is_below(last) {
      fail BadEntry { field: :count_to, problem: :count_not_upward }
    }
  }

  Orders { absorbers, swappers, machines, limit, start, count_to }
}

// Whether a good limit has been typed, and a balance of this length has reached it.
pub fn Draft.is_limit_reached(self, length: Int) -> Bool {
  (read_limit(@limit) catch _ { none }) is some(limit) and length >= limit
}

// The limit that a number has reached, as it's typed at the melt question. It needn't be a number
// that the question would accept.
pub fn limit_reached_by(typed: Str, orders: Orders) -> Limit? {
  limit = try orders.limit
  if (try read_digits(typed)).length() >= limit { limit } else { none }
}

fn read_count(typed: Str, field: Field) -> Count? {
  if typed.is_blank() { return none }
  number = read_digits(typed) else fail BadEntry { field, problem: :not_a_count }
  number.text().to_int() else fail BadEntry { field, problem: :too_large }
}

fn read_machines(typed: Str) -> MachineCount? {
  count = try read_count(typed, :machines)
  MachineCount.of(count) else fail BadEntry { field: :machines, problem: :too_many_machines }
}

fn read_limit(typed: Str) -> Limit? {
  count = try read_count(typed, :limit)
  Limit.of(count) else fail BadEntry { field: :limit, problem: :limit_too_low }
}

fn read_start(typed: Str, field: Field, longest_seed: Int, limit: Limit?) -> Seed? {
  start = read_seed(typed, longest_seed) catch problem {
    fail BadEntry { field, problem: :bad_seed(problem) }
  }

  if start is some(seed) and limit is some(digits) and seed.length() >= digits {
    fail BadEntry { field, problem: :start_reaches_limit(digits) }
  }

  start
}
