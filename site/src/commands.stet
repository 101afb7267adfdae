// What the keyboard can do.
import widgets/shortcuts { Command }
import ./game
import ./moves
import ./swapping

pub type Action = press | toggle_motor | absorb | next_machine | cancel_swap | help

pub live all: List<Command<Action>> = [
  Command { id: :press, label: "Press", keys: "p" },
  Command { id: :toggle_motor, label: "Hold or run the machine", keys: "h" },
  Command { id: :absorb, label: "Absorb the carries", keys: "a" },
  Command { id: :next_machine, label: "Go to the next machine", keys: "n" },
  Command { id: :cancel_swap, label: "Put back a picked digit", keys: "escape" },
  Command { id: :help, label: "How to play", keys: "?" },
]

pub var shows_help = false
var listener = shortcuts.Listener()

pub fn show_help(is_shown: Bool) { @shows_help = is_shown }

pub fn hear(key: KeyEvent) {
  wanted = @listener.press(key, @all) else return

  // Holding P down cranks the machine, but no other key should repeat.
  if key.repeat and wanted != :press { return }
  match wanted {
    :press => moves.play(:press)
    :toggle_motor => moves.toggle_motor()
    :absorb => if game.mint.absorbed(game.stage) is not none { moves.play(:absorb) }
    :next_machine => game.select((game.selected + 1) % game.mint.machines.size)
    :cancel_swap => swapping.cancel()
    :help => show_help(true)
  }
}
