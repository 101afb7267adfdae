// How numbers are put into words on the page.
import ./tally { Tally }
import ./forecast { Verdict }
import ./number { Number }
import ./orders { Orders }
import ./seeds { Seed, SeedProblem }
import ./shop { Ware }

// The whole number if it has at most `room` digits, and otherwise its two ends. Nothing is ever
// rounded.
pub fn brief(number: Number, room: Int = 16) -> Text {
  spec whole = number.text()
  spec kept = (room - 1) / 2
  claim if whole.size <= room {
    result == whole
  } else {
    result.bytes == whole.bytes[..kept] + "…".bytes + whole.bytes[whole.size - kept..]
  }

  text = number.text()
  if text.size <= room { return text }
  end = (room - 1) / 2
  "{text[..end]}…{text[text.size - end..]}"
}

// The places to show of a number, from left to right. If it has more than `room`, those are the
// ones at its two ends.
pub fn end_places(length: Int, room: Int) -> List<Int> {
  // No place is shown twice or out of order, and all of them are shown if there's room.
  claim result.size == min(length, room) and every place in result { 0 <= place < length }
  claim every i in 1..result.size { result[i] < result[i - 1] }

  // Any that are left out are in the middle.
  claim every place in result { place >= length - room / 2 or place < room - room / 2 }

  shown = min(length, room)
  List.filled_by(shown, i => if i < room / 2 { length - 1 - i } else { shown - 1 - i })
}

pub fn verdict(verdict: Verdict) -> Text {
  match verdict {
    :palindrome_in(count) => "A palindrome in {presses(count)}"
    :none_within(count) => "No palindrome in the next {presses(count)}"
  }
}

pub fn seed_problem(problem: SeedProblem, longest: Int) -> Text {
  match problem {
    :not_a_number => "Use only the digits 0 to 9."
    :too_long => "Your engraver can cut {digits(longest)} at most."
    :palindrome => "That's a palindrome already. A run has to earn one."
  }
}

// A sentence for each order that's on, and one for where a count has got to.
pub fn orders(given: Orders, next_start: Seed?) -> List<Text> {
  var lines = List<Text>()
  if wares(ware => given.wanted(ware)) is some(wanted) {
    lines.push("Buy up to {wanted}, whenever that leaves a palindrome.")
  }

  if given.limit is some(limit) {
    lines.push("Give up at {digits(limit)}, unless the forecast shows the run paying without you.")
  }

  if given.start is some(start) {
    lines.push(match given.count_to {
      some(last) => "Count later runs up from {start} to {last}, passing over palindromes, and then go round again."
      none => "Start every later run from {start}."
    })
  }

  if given.count_to is not none and next_start is some(next) {
    lines.push("The next run starts from {next}.")
  }

  lines
}

pub fn welcome(tally: Tally) -> Text {
  var deeds = List<Text>()
  if wares(ware => if tally.bought(ware) > 0 { tally.bought(ware) } else { none }) is some(bought) {
    deeds.push("bought {bought}")
  }

  if tally.melts > 0 { deeds.push("melted {tally.melts.with_noun("run", "runs")}") }
  work = if deeds.is_empty() {
    presses(tally.moves)
  } else {
    tally.moves.with_noun("move", "moves")
  }

  by_order = if deeds.is_empty() { "" } else { " It {deeds.join(", and ")}." }
  "While you were away, the mint made {work} and paid {gems(tally.gems)}.{by_order}"
}

// Such as "2 absorbers and 1 machine", or none if there's no count for any ware.
fn wares(count_of: fn(Ware) -> Int?) -> Text? {
  parts = Ware.all.filter_map(ware => (try count_of(ware)).with_noun(ware.name, "{ware.name}s"))
  last = try parts.last()
  if parts.size == 1 { last } else { "{parts[..parts.size - 1].join(", ")} and {last}" }
}

pub fn digits(count: Int) -> Text { count.with_noun("digit", "digits") }
pub fn gems(count: Int) -> Text { count.with_noun("gem", "gems") }
pub fn steps(count: Int) -> Text { count.with_noun("step", "steps") }
pub fn presses(count: Int) -> Text { count.with_noun("press", "presses") }
pub fn carries(count: Int) -> Text { count.with_noun("carry", "carries") }
