import test_tabs { BrowserTab, css, open_tab, wait }
import ../helpers { mint_at, open_game, press }

with test_tabs

fn cells(tab: BrowserTab) -> List<Text> {
  tab.texts(css(".ledger tbody td")).filter(text => text != "")
}

test "the ledger lists each bonus once, newest first" {
  tab = open_tab("/")
  expect tab.is_visible("Nothing has been struck yet.")
  press(tab, 5)
  tab.click(css("[data-ware=swapper] .price_and_tip"))
  expect cells(tab) == [
    "33", "69", "Purchase", "2", "1", "2",
    "1111", "59", "Press", "4", "3", "12",
    "121", "19", "Press", "3", "2", "6",
  ]
}

test "a coin opens with its story, and stays while the game goes on" {
  tab = open_tab("/")
  press(tab, 5)
  tab.click("1111")
  wait(1m)
  expect tab.texts(css(".story")) == ["Machine 1 struck this from 59 in 3 steps, for 12 gems."]
  expect tab.texts(css("dialog .every-digit p")) == ["1111"]
  tab.click("Close")
  expect tab.count(css("dialog")) == 0
}

test "a phone shows each bonus's gems without scrolling sideways, however long its numbers are" {
  set_time_limit(2m)
  (start, paid) = each(("110", "3"), ("1".repeat(4999) + "0", "360000000"))
  tab = open_game(mint_at(start, steps: if start == "110" { 0 } else { 71_999 }))
  tab.resize(each(360, 390), 800)
  press(tab, 4)
  expect tab.texts(css(".ledger td:nth-child(6)")).last() == paid
  panel = tab.bounding_box(css(".ledger"))
  boxes = tab.bounding_boxes(css(".ledger :is(td:not(:first-child), td button)"))
  expect boxes.size == 12
  for i, box in boxes {
    expect panel.x < box.x and box.x + box.width < panel.x + panel.width
    expect not boxes[..i].any(other => other.overlaps(box))
  }

  expect not tab.overflows_horizontally(css(".ledger :has(> table)"))
  tab.click("Gems")
  expect tab.count(css(".ledger th:nth-child(6)[aria-sort$=ending]")) == 1
}
