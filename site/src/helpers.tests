import test_tabs { BrowserTab, css }
import ./number { Number }

pub fn coins(text: Str) -> Number { Number.parse(text) else panic("{text} isn't a number") }

// The digits of one row of the sum on the page, joined up.
pub fn row(tab: BrowserTab, selector: Str) -> Text { tab.texts(css(".board {selector}")).join("") }

pub fn balance(tab: BrowserTab) -> Text { row(tab, ".tile") }
pub fn gems(tab: BrowserTab) -> Text { tab.texts(css(".gems")).join("") }

pub fn press(tab: BrowserTab, times: Int) {
  for _ in 0..times { tab.click("Press") }
}
