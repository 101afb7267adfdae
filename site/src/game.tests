// A change is checked against the newest save, even if this tab hasn't been told of that. It hasn't
// for a moment after another tab saves, or for as long as it's frozen.
import test_tabs { css }
import ./deeds { Control, open_two_machines, use }
import ./helpers { balance, change_elsewhere, coins, mint_at, open_game, saved }

with test_tabs

test "melting 110 coins doesn't melt a fortune that another tab has made since" {
  tab = open_game(mint_at("110", levels: [(:engraver, 5)]))
  tab.click("Melt down")
  change_elsewhere(tab, works => {
    works.hold(0, Clock.now())
    works.melt(0, coins("1186060307891929990"), Clock.now())
  })

  tab.click("Melt it")
  expect balance(tab) == "1186060307891929990"
}

type News = pressed | melted | bought_a_tool | upgraded | erased

test "no control acts on a balance or at a price that the page hadn't shown" {
  tab = open_two_machines()
  news = each(News.all)
  var newest = saved(tab).mint
  use(tab, each(Control.all), () => {
    change_elsewhere(tab, works => match news {
      :pressed => _ = works.play(0, :press, Clock.now())
      :melted => works.melt(0, none, Clock.now())
      :bought_a_tool => _ = works.play(1, :buy(:absorber, :price), Clock.now())
      :upgraded => works.upgrade(:flywheel, Clock.now())
      :erased => works = Works()
    })

    newest = saved(tab).mint
  })

  expect saved(tab).mint == newest
  expect tab.count(css(".toast"), showing: "nothing was done") == 1
  expect balance(tab) == newest.machines[0].balance.text()
}

test "every control still works when another tab has only pressed another machine" {
  (tab, control) = (open_two_machines(), each(Control.all))
  var newest = saved(tab).mint
  use(tab, control, () => {
    change_elsewhere(tab, works => { _ = works.play(1, :press, Clock.now()) })
    newest = saved(tab).mint
  })

  expect saved(tab).mint != newest and saved(tab).mint.machines[1] == newest.machines[1]
}
