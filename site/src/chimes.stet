// Each palindrome is played as a tune, which sounds the same backward.
import browser
import ./game
import ./number { Number }
import ./wording

// Semitones above the lowest note for each digit. It's a pentatonic scale, so nothing clashes.
const scale = [0, 2, 4, 7, 9, 12, 14, 16, 19, 21]
const lowest_hertz = 392.0
const most_notes = 12
const seconds_per_note = 0.11

pub var is_on = false

// A browser only allows sound after a click, so this is made when the chimes are switched on.
var audio: AudioContext? = none

pub fn toggle() {
  @is_on = not @is_on
  if @audio is none and window.supports("AudioContext") { @audio = AudioContext() }
  if @is_on { ring([lowest_hertz]) }
}

task ring_for_bonuses {
  restart on game.records.bonuses

  if @is_on and game.mint.ledger.last() is some(bonus) { ring(tune(bonus.palindrome)) }
}

fn tune(number: Number) -> List<F64> {
  wording.end_places(number.length(), most_notes).map(place => {
    lowest_hertz * F64(2.0).pow(F64(scale[number.digits[place]]) / 12.0)
  })
}

fn ring(notes: [F64]) {
  context = @audio else return
  for i, hertz in notes {
    start = context.current_time + F64(i) * seconds_per_note
    tone = OscillatorNode(context, frequency: hertz, type: :triangle)
    volume = GainNode(context)
    volume.gain.set_value_at_time(0.12, start)
    volume.gain.exponential_ramp_to_value_at_time(0.001, start + 0.6)
    tone.connect(volume)
    volume.connect(context.destination)
    tone.start(start)
    tone.stop(start + 0.6)
  }
}
