// Helpers that use each of the player's controls, while another window acts just before the click.
import test_tabs { BrowserTab, css }
import ./helpers { mint_at, open_game }
import ./mint { Refused }
import ./workshop { Upgrade }

// The first machine can use every control.
pub fn open_two_machines(levels: List<(Upgrade, Int)> = []) -> BrowserTab {
  open_game(mint_at("52514", absorbers: 1, swappers: 1, gems: 500, levels: levels, others: [
    "1997",
  ]))
}

pub type Control = press | absorb | swap | buy | row | melt | upgrade

// Uses a control, and calls `meanwhile` just before the last click.
pub fn use(tab: BrowserTab, control: Control, meanwhile: fn() fails Refused) {
  if control == :swap { tab.click("Digit 2: 2") }
  if control == :melt { tab.click("Melt down") }
  meanwhile()
  tab.click(match control {
    :press => "Press"
    :absorb => "Absorb"
    :swap => "Digit 4: 1"
    :buy => css("[data-ware=absorber] .price")
    :row => css("li:nth-child(3) .stage")
    :melt => "Melt it"
    :upgrade => "Flywheel for 15 gems"
  })
}

pub type Deed = use(Control) | hold | run | foreman | orders | erase

pub fn every_deed() -> List<Deed> {
  Control.all.map(control => Deed.use(control)) + [Deed.hold, :run, :foreman, :orders, :erase]
}

// The second machine is running, and the first has every control.
pub fn open_for(deed: Deed) -> BrowserTab {
  tab = open_two_machines(levels: [(:foreman, 1), (:clerk, 1)])
  for key in (if deed == :hold { "h n h n" } else { "n h n" }).words() { tab.press(key) }
  tab
}

// Calls `meanwhile` just before the last click.
pub fn do(tab: BrowserTab, deed: Deed, meanwhile: fn() fails Refused) {
  match deed {
    :use(control) => return use(tab, control, meanwhile)
    :orders => {
      tab.click("Edit orders")
      tab.type("Give up at (digits)", "9")
    }
    :erase => {
      tab.click("How to play")
      tab.click("Erase the game")
    }
    :hold | :run | :foreman => {}
  }

  meanwhile()
  tab.click(match deed {
    :orders => "Save"
    :erase => "Erase"
    :foreman => "Foreman"
    else => css(".motor")
  })
}
