import ./helpers { coins, counting }

expect Draft {}.read(0) == Orders {}
expect Draft { absorbers: " ", limit: "  ", start: " ", count_to: " " }.read(0) == Orders {}
expect Draft { start: "98", count_to: "01,000" }.read(4) == counting("98", "1000")

test "each entry goes to its own order" {
  draft = Draft { absorbers: "0", swappers: " 1,000", machines: "6", limit: "06", start: "10,911" }
  expect draft.read(5)
    == Orders { absorbers: 0, swappers: 1000, machines: 6, limit: 6, start: coins("10911") }
}

fn refusal(draft: Draft) -> BadEntry? {
  _ = draft.read(9) catch bad { return bad }
  none
}

test "a bad entry is refused, with its field and its reason" {
  cases: List<(Draft, Field, Problem)> = [
    (Draft { absorbers: "-1" }, :absorbers, :not_a_count),
    (Draft { swappers: "1.5" }, :swappers, :not_a_count),
    (Draft { swappers: "9".repeat(19) }, :swappers, :too_large),
    (Draft { machines: "7" }, :machines, :too_many_machines),
    (Draft { limit: "5" }, :limit, :limit_too_low),
    (Draft { limit: "0" }, :limit, :limit_too_low),
    (Draft { limit: "six" }, :limit, :not_a_count),
    (Draft { start: "121" }, :start, :bad_seed(:palindrome)),
    (Draft { start: "1234567890" }, :start, :bad_seed(:too_long)),
    (Draft { start: "150296", limit: "6" }, :start, :start_reaches_limit(6)),
    (Draft { count_to: "92" }, :count_to, :count_without_start),
    (Draft { start: "92", count_to: "89" }, :count_to, :count_not_upward),
    (Draft { start: "89", count_to: "089" }, :count_to, :count_not_upward),
    (Draft { start: "102", count_to: "98" }, :count_to, :count_not_upward),
    (Draft { start: "89", count_to: "9x" }, :count_to, :bad_seed(:not_a_number)),
    (Draft { start: "89", count_to: "99" }, :count_to, :bad_seed(:palindrome)),
    (Draft { start: "89", count_to: "1234567890" }, :count_to, :bad_seed(:too_long)),
    (Draft { start: "89", count_to: "150296", limit: "6" }, :count_to, :start_reaches_limit(6)),
  ]
  for (draft, field, problem) in cases { expect refusal(draft) == BadEntry { field, problem } }
}

test "a form that's opened and saved leaves the orders as they were" (orders: Orders) {
  longest = (orders.count_to else orders.start)?.length() else 0
  expect Draft.of(orders).read(longest) == orders
}

test "a limit is reached by a balance that's at least that long, whatever else is typed" {
  draft = Draft { absorbers: "-1", limit: "7" }
  expect [6, 7, 8].map(length => draft.is_limit_reached(length)) == [false, true, true]
  expect not Draft { limit: each("", "5", "x") }.is_limit_reached(9)
}

test limit_reached_by {
  "0,12345", Orders { limit: 6 } => none
  "123,456", Orders { limit: 6 } => 6
  "1234321", Orders { limit: 6 } => 6
  "123456x", Orders { limit: 6 } => none
  "123456", Orders {}            => none
}
