// The selected machine, and its controls.
import icons { Icon }
import ../game
import ../wording
import ./sum_board { SumBoard }

pub view MachinePanel() {
  live machine = game.machine

  <section class="panel machine" aria-label="Machine {@machine.id + 1}">
    <header>
      <h2>"Run {@machine.run}"</h2>
      <p class="facts">
        "From {wording.brief(@machine.seed)} · {wording.steps(@machine.steps)} · "
        {wording.digits(@machine.balance.length())}
      </p>
    </header>
    <SumBoard/>
    <div class="controls">
      <button class="primary press" on.click={game.play(:press)}>
        <Icon name={icons.stamp}/>
        "Press"
      </button>
    </div>
  </section>
}
