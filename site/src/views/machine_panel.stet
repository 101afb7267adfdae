// The selected machine, and its controls.
import ../game
import ../wording
import ./controls { Controls }
import ./melt { MeltButton }
import ./orders_panel { OrdersPanel }
import ./showcase { Showcase }
import ./sum_board { SumBoard }

pub view MachinePanel() {
  live machine = game.machine

  <section class="panel machine" aria-label="Machine {@machine.id + 1}">
    <header>
      <h2>"Run {@machine.run}"</h2>
      <p class="facts">
        "From {wording.brief(@machine.seed)} · {wording.steps(@machine.steps)} · "
        {wording.digits(@machine.balance.length())}
      </p>
      <MeltButton/>
    </header>
    <div class="works">
      <Showcase/>
      <SumBoard/>
    </div>
    <div class="beat">
      if game.is_running and game.drive.motor is :running(due) {
        <Countdown key={due.ms()} due={due}/>
      }
    </div>
    <Controls/>
    if game.mint.workshop.has_clerk() { <OrdersPanel/> }
  </section>
}

// A line that fills up until the machine's next press.
view Countdown(due: Moment) {
  var wait = due - Clock.now()

  <div class="countdown" style.animation-duration="{max(@wait.ms(), 0)}ms"></div>
}
