import ./forecast { look_ahead }

expect [1, 2, 3, 4, 5, 6].map(run => seed_for(0, run).text())
  == ["19", "59", "69", "79", "196", "89"]

expect seed_from(9999).text() == "10000"

test "every fourth run is stubborn, on every machine" {
  expect look_ahead(seed_for(each(0..4), 5 + 4 * each(0..7)), 100).verdict == :none_within(100)
}

test "any run starts from a short number" (machine: u8, run: u32) {
  expect 2 <= seed_for(machine, Int(run) + 1).length() <= 5
}
