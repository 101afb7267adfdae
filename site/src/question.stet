// A dialog that the machine on show stops for: the question about melting, or its orders.
import ./choices
import ./game

pub helper question() {
  pub var is_open = false
  var was_running = false

  // It's about one balance under one set of orders, so it goes if another tab changes those.
  task drop_question {
    restart on game.machine.id,
      game.machine.run,
      game.machine.steps,
      game.orders,
      choices.times_hidden

    close()
  }

  pub fn open() { (@is_open, @was_running) = (true, choices.begin()) }

  // If a picked digit had stopped the machine, it still does.
  pub fn close() {
    if @was_running { choices.end() }
    (@is_open, @was_running) = (false, false)
  }
}
