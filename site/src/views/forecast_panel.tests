import test_tabs { BrowserTab, css, wait }
import ../helpers { balance, gems, mint_at, open_game, price_of_a_machine_plus }

with test_tabs

fn column(tab: BrowserTab, selector: Str) -> List<Text> { tab.texts(css(".stage {selector}")) }

test "the forecast names the first palindrome, and pays what it promised" {
  tab = open_game(mint_at("59", steps: 2))
  expect tab.texts(css(".verdict")) == ["A palindrome in 3 presses."]
  expect column(tab, ".digits") == ["59", "154", "605", "1111"]
  expect column(tab, ".pays") == ["Pays 20 gems"]
  tab.click(css(".stage.palindrome"))
  expect gems(tab) == "20 gems"
}

test "a stubborn number's forecast shows the carries, and says only how far it looked" {
  tab = open_game(mint_at("196", absorbers: 1))
  expect tab.texts(css(".verdict")) == ["No palindrome in the next 4 presses."]
  expect column(tab, ".when") == ["Now", "+1", "+2", "+3", "+4"]
  expect column(tab, ".count") == ["1 carry", "3 carries", "2 carries", "2 carries", "3 carries"]
  expect column(tab, ".carries").join("") == "9" + "887" + "67" + "76" + "378"
  expect tab.attribute(css("li:nth-child(2) .fill"), "width") == "3"
  expect tab.attribute(css("li:nth-child(2) .limit"), "d") == "M 1 0 V 10"
}

test "the tags mark where an absorb or a purchase would make a palindrome" {
  // The next absorber costs 12321, so 7436 is too little, and 13783 leaves 21 more than 1441.
  tab = open_game(mint_at("7436", absorbers: 2))
  expect column(tab, ".digits") == ["7436", "13783", "52514", "94039", "187088"]
  expect tab.texts(css("li:nth-child(2) .chance")) == ["Buy"]
  expect column(tab, ".chance") == ["Absorb", "Buy", "Absorb", "Buy", "Absorb", "Buy", "Buy"]
}

test "choosing a row presses that far and holds" {
  tab = open_game(mint_at("196"))
  tab.click("Run")
  tab.click(css("li:nth-child(4) .stage"))
  wait(1m)
  expect balance(tab) == "7436"
}

test "a double click on a row doesn't overshoot it" {
  tab = open_game(mint_at("196"))
  tab.double_click(css("li:nth-child(2) .stage"))
  expect balance(tab) == "887"
}

test "a long balance shows its two ends" {
  tab = open_game(mint_at("12345678901" + "0".repeat(30) + "98765432109"))
  expect column(tab, ".digits")[0] == "12345678901…98765432109"
}

test "a long run is only called stubborn while no palindrome is in sight" {
  expect open_game(mint_at("196", steps: 24)).count(css(".stubborn")) == 0
  expect open_game(mint_at("196", steps: 25)).count(css(".stubborn")) == 1
  expect open_game(mint_at("19", steps: 25)).count(css(".stubborn")) == 0
}

test "a nine that only carries because of its neighbor is marked on that side alone" {
  tab = open_game(mint_at("4975"))
  expect tab.texts(css("li:first-child .carries")) == ["4", "9", "7"]
}

test "a machine that would leave a palindrome is tagged too" {
  // A tool's price leaves over 20,000 more than 23433432.
  tab = open_game(mint_at(price_of_a_machine_plus(1221)))
  expect tab.texts(css("li:first-child .chance")) == ["Buy"]
}

// Each row's parts keep to their own boxes, which are inside the row and don't touch each other.
fn expect_readable(tab: BrowserTab) {
  expect not tab.overflows_horizontally(css("html, .forecast, .stage, .stage > span"))
  parts = tab.bounding_boxes(css(".stage :is(.when, .digits, .bar, .count, .chance)"))
  for i, part in parts { expect not parts[..i].any(other => other.overlaps(part)) }
}

test "the forecast of 10911 can be read on a phone, a tablet and a desktop" {
  set_time_limit(2m)
  var mint = mint_at("10911")
  for _ in 0..52 { _ = mint.play(0, :press) }
  tab = open_game(mint)
  expect column(tab, ".digits") == [
    "36187951651…15605088053",
    "71276002302…31221066216",
    "13254201451…51541133433",
    "46687315966…66951378664",
  ]
  expect column(tab, ".count") == ["16 carries", "9 carries", "0 carries"]
  expect column(tab, ".pays") == ["Pays 1,540 gems"]
  for width in [1080, 320, 390, 705, 744, 768, 1024, 1057, 1133, 1180, 1280] {
    tab.resize(width, 810)
    expect_readable(tab)
  }
}

test "nothing covers a part of the widest rows, at any width" {
  set_time_limit(2m)
  (mint, part, widest) = each(
    // A machine's price leaves a palindrome, and there are seven carries.
    (mint_at("12341234123411432166669753", absorbers: 7), "li:first-child .chance", "Absorb Buy"),
    (mint_at("9" + "8".repeat(9999)), "li:first-child .count", "10,000 carries"),
    (mint_at("1" + "2".repeat(999), steps: 999_999), ".pays", "Pays 1,000,000,000 gems"),
  )
  tab = open_game(mint)
  expect tab.texts(css(".forecast {part}")).join(" ") == widest
  for width in 320..=1400 by 12 {
    tab.resize(width, 810)
    expect_readable(tab)
  }
}
