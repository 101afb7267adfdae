import ./forecast { look_ahead }
import ./helpers { coins }

expect [1, 2, 3, 4, 5, 6].map(run => seed_for(0, run).text())
  == ["19", "59", "69", "79", "196", "89"]

expect seed_from(9999).text() == "10000"

test "the next number to start from is one more, or two more if that's a palindrome" {
  (seed, next) = each(
    ("89", "90"),
    ("10", "12"),
    ("98", "100"),
    ("100", "102"),
    ("9876543210123456788", "9876543210123456790"),
    ("9876543210123456799", "9876543210123456800"),
  )
  expect seed_after(coins(seed)) == coins(next)
}

test "every fourth run is stubborn, on every machine" {
  expect look_ahead(seed_for(each(0..4), 5 + 4 * each(0..7)), 100).verdict == :none_within(100)
}

test "any run starts from a short number" (machine: u8, run: u32) {
  expect 2 <= seed_for(machine, Int(run) + 1).length() <= 5
}

test "each famous number takes as long as its label says" {
  for number in famous {
    verdict = look_ahead(coins(number.digits), 300).verdict
    expect verdict
      == (if number.presses is some(n) { :palindrome_in(n) } else { :none_within(300) })
  }
}

expect read_seed("  ", 3) is none
expect read_seed("0012", 2) == coins("12")
expect read_seed(",", 3) fails SeedProblem.not_a_number
expect read_seed("7", 3) fails SeedProblem.palindrome

test "after the opening, no run pays by itself in three presses" (machine: u8, run: u16) {
  expect look_ahead(seed_for(machine, Int(run) + 7), 3).verdict == :none_within(3)
}
