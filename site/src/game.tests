// Another tab saves, and this one isn't told. That's so for a moment after every save, and for as
// long as a tab is frozen.
import json
import test_tabs { BrowserTab, css }
import ./helpers { balance, coins, mint_at, open_game }

with test_tabs

fn saved(tab: BrowserTab) -> Works {
  json.try_decode<Works>(tab.stored(:local, "mint") else "") else panic("nothing is saved")
}

fn change_elsewhere(tab: BrowserTab, make_change: fn(edit Works) fails Refused) {
  var works = saved(tab)
  make_change(edit works)
  tab.store(:local, "mint", json.encode(works), is_heard: false)
}

test "melting 110 coins doesn't melt a fortune that another tab has made since" {
  tab = open_game(mint_at("110", levels: [(:engraver, 5)]))
  tab.click("Melt down")
  change_elsewhere(tab, works => {
    works.hold(0, Clock.now())
    works.melt(0, coins("1186060307891929990"), Clock.now())
  })

  tab.click("Melt it")
  expect balance(tab) == "1186060307891929990"
}
