// Plays random games against a slow model, which knows only text and the library's big integers.
import big
import json
import ./helpers { coins, mint_at }
import ./mint { Mint, Move }
import ./shop { Ware }

type Place = Size where it < 6
type Step = press | press_often | absorb | swap(Place, Place) | buy(Ware) | melt | reload

fn backward(text: Str) -> Text { text.bytes.reversed().utf8_lossy() }

fn nat(text: Str) -> big.Nat {
  big.Nat.parse_decimal(text) else panic("{text} isn't a number")
}

// What a move should leave, or none if it should be refused.
fn expected(mint: Mint, id: Size, move: Move) -> Text? {
  text = mint.machines[id].balance.text()
  match move {
    :press => nat(text).add(nat(backward(text))).decimal()
    :buy(ware, _) => nat(text).checked_sub(nat((try mint.price(ware)).text()))?.decimal()
    :swap(a, b) => if mint.machines[id].swaps_used < mint.swappers {
      swapped(text, a, b)
    } else {
      none
    }
    :absorb => absorbed(text, mint.absorbers)
  }
}

fn swapped(text: Str, a: Size, b: Size) -> Text? {
  if max(a, b) >= text.size { return none }
  var bytes = text.bytes.reversed()
  bytes.swap(a, b)
  other = backward(bytes.utf8_lossy())
  if other == text or other.starts_with("0") { none } else { other }
}

fn digit_sum(text: Str) -> Int { text.bytes.sum(byte => Int(byte - '0')) }

fn absorbed(text: Str, absorbers: Int) -> Text? {
  // Each carry takes nine off the sum of the digits.
  carries = (2 * digit_sum(text) - digit_sum(nat(text).add(nat(backward(text))).decimal())) / 9
  other = backward(text)
  total = List.filled_by(text.size, i => "{(text[i] - '0' + other[i] - '0') % 10}").join("")
  if 1 <= carries <= absorbers and not total.starts_with("0") { total } else { none }
}

// Makes a move, checks it against the model, and returns the gems that it should have paid.
fn checked_play(edit mint: Mint, id: Size, move: Move) -> Int {
  before = copy mint.machines[id]
  some(left) = expected(mint, id, move) else {
    expect mint.play(id, move) fails _
    return 0
  }

  _ = mint.play(id, move)
  if left != backward(left) {
    expect (mint.machines[id].balance, mint.machines[id].run) == (coins(left), before.run)
    return 0
  }

  expect mint.machines[id].run == before.run + 1 and mint.ledger.last()?.palindrome == coins(left)
  left.size * (before.steps + 1)
}

test "any game agrees with the model" (steps: List<(u8, Step)>) {
  var mint = mint_at("196", absorbers: 1, swappers: 1), gems = 0
  for (pick, step) in steps {
    id = Size(pick % mint.machines.size)
    match step {
      :press => gems += checked_play(edit mint, id, :press)
      :press_often => for _ in 0..12 { gems += checked_play(edit mint, id, :press) }
      :absorb => gems += checked_play(edit mint, id, :absorb)
      :swap(a, b) => gems += checked_play(edit mint, id, :swap(a, b))
      :buy(ware) => gems += checked_play(edit mint, id, :buy(ware, :price))
      :melt => mint.melt(id, none)
      :reload =>
        mint = json.try_decode<Mint>(json.encode(mint)) else panic("the save is unreadable")
    }

    expect mint.gems() == gems
  }
}
