// When the foreman uses the absorbers.
import ./forecast { look_ahead }
import ./mint { Mint }

// A longer run pays more, so he waits for the last chance that the forecast shows.
pub fn is_last_chance(mint: Mint, id: Size) -> Bool {
  if mint.outcome(id, :absorb) is none { return false }
  forecast = look_ahead(mint.machines[id].balance, mint.workshop.range())
  has_later_chance = forecast.verdict is :palindrome_in(_)
    or forecast.stages[1..].any(stage => mint.absorbed(stage) is not none)
  not has_later_chance
}
