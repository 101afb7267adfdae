// The Mirror Mint, an idle game about numbers that read the same backward.
import icons { Icon }
import widgets/dialog
import widgets/toasts
import widgets/tooltips
import ./chimes
import ./commands
import ./game
import ./mint { keeps_purchases }
import ./saving
import ./timekeeping
import ./views/catching_up { CatchingUp }
import ./views/every_digit { EveryDigit }
import ./views/forecast_panel { ForecastPanel }
import ./views/help { Help }
import ./views/ledger_panel { LedgerPanel }
import ./views/machine_panel { MachinePanel }
import ./views/machine_tabs { MachineTabs }
import ./views/medal_panel { Goal, MedalPanel }
import ./views/shop_panel { ShopPanel }
import ./views/sum_board { most_columns }
import ./views/waiting
import ./views/workshop_panel { WorkshopPanel }
import ./wording
import ./works { keeps_runs_ended }

// The saved game is only erased after a yes, and no other handler writes over it.
claim before game.erase() { dialog.confirm returned true }
claim never uses Storage.set except [game.change, game.erase, timekeeping.keep_time]

// Whatever code is passed to `game.change`, it can't take back a purchase, or bring back a run so
// that it could pay again.
claim before game.check_change(newest, changed, _, _) {
  keeps_purchases(newest, changed) and keeps_runs_ended(newest, changed)
}

view Page() {
  <div
    class="page dark"
    on.keydown={commands.hear(event)}
    on.pointerup={waiting.lift(event)}
    on.pointercancel={waiting.lift(event)}
  >
    <Masthead/>
    <SaveProblems/>
    <CatchingUp><Goal/></CatchingUp>
    <main class="floor">
      <div class="bench">
        <MachineTabs>
          <MachinePanel/>
          <ForecastPanel/>
          if game.balance.length() > most_columns {
            <div class="panel"><EveryDigit number={game.balance} label="The balance"/></div>
          }
        </MachineTabs>
      </div>
      <div class="counters">
        <ShopPanel/>
        <WorkshopPanel/>
      </div>
      <LedgerPanel/>
      <MedalPanel/>
    </main>
    if commands.shows_help { <Help on.close={commands.show_help(false)}/> }
    <dialog.ConfirmDialog/>
    <toasts.ToastList/>
    <tooltips.Tooltips/>
  </div>
}

view Masthead() {
  <header class="masthead">
    <h1>"The Mirror Mint"</h1>
    <button
      class="ghost icon"
      aria-label="Chimes"
      data-tip="Play each palindrome as a tune"
      aria-pressed={chimes.is_on}
      on.click={chimes.toggle()}
    >
      <Icon name={if chimes.is_on { icons.volume_2 } else { icons.volume_x }}/>
    </button>
    <button
      class="ghost icon"
      aria-label="How to play"
      data-tip="How to play"
      data-tip-keys="?"
      on.click={commands.show_help(true)}
    >
      <Icon name={icons.circle_help}/>
    </button>
    <p class="gems"><Icon name={icons.gem}/>{wording.gems(game.mint.gems())}</p>
  </header>
}

view SaveProblems() {
  if saving.has_failed {
    <p class="alert danger" role="alert">
      "This browser can't save the game. Your latest moves will be lost when the page closes."
    </p>
  } else if saving.is_unreadable {
    <p class="alert warning" role="alert">
      "The saved game couldn't be read, so this is a new one."
    </p>
  }
}
