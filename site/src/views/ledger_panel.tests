import test_tabs { BrowserTab, css, open_tab, wait }
import ../helpers { press }

with test_tabs

fn cells(tab: BrowserTab) -> List<Text> {
  tab.texts(css(".ledger tbody td")).filter(text => text != "")
}

test "the ledger lists each bonus once, newest first" {
  tab = open_tab("/")
  expect tab.is_visible("Nothing has been struck yet.")
  press(tab, 5)
  tab.click(css("[data-ware=swapper] .price_and_tip"))
  expect cells(tab) == [
    "33", "69", "Purchase", "2", "1", "2",
    "1111", "59", "Press", "4", "3", "12",
    "121", "19", "Press", "3", "2", "6",
  ]
}

test "a coin opens with its story, and stays while the game goes on" {
  tab = open_tab("/")
  press(tab, 5)
  tab.click("1111")
  wait(1m)
  expect tab.texts(css(".story")) == ["Machine 1 struck this from 59 in 3 steps, for 12 gems."]
  expect tab.texts(css("dialog .every-digit p")) == ["1111"]
  tab.click("Close")
  expect tab.count(css("dialog")) == 0
}
