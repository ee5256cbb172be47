// The press, the coins and the stamps: when each is heard, and the plain tones that make it.
import browser
import storage
import ./rules/couriers { Courier }
import ./rules/game { Game }
import ./rules/moves { Move }

live muted = storage.slot("muted", false)
pub live is_on = not @muted.value

// A browser allows sound only after a click or a key press, so this is made for the first note.
var audio: AudioContext? = none

pub fn toggle() { @muted.set(@is_on) }

// `earlier_checks` is how many stories had been checked today before the move, which led to `game`.
pub fn play_move(move: Move, game: Game, earlier_checks: Size) {
  if move is :print(_) { press() }
  if move is :check(_) | :check_nothing {
    play_verdicts(game, game.checked_today[earlier_checks..])
  }
}

fn play_verdicts(game: Game, checked: [Size]) {
  if checked.any(position => game.stories[position].is_exposed()) {
    exposed()
  } else if not checked.is_empty() {
    cleared()
  }
}

pub fn play_arrivals(arrived: [Courier]) {
  first = arrived.first() else return
  if first.is_correction { knock() } else { coins(arrived.size) }
}

fn press() { play([98.0, 73.0, 98.0, 73.0], :square, 0.07) }
fn cleared() { play([392.0, 494.0, 587.0], :triangle, 0.1) }
fn exposed() { play([196.0, 185.0, 175.0, 131.0], :sawtooth, 0.17) }
fn knock() { play([120.0, 110.0], :triangle, 0.09) }

// The more readers have paid, the higher the jingle climbs.
fn coins(count: Size) {
  notes = [1047.0, 1175.0, 1319.0, 1568.0, 1760.0, 2093.0]
  play(notes[..min(count.ceil_div(4), notes.size)], :sine, 0.05)
}

// `beat` is the seconds from one note to the next.
fn play(frequencies: [F64], wave: OscillatorType, beat: F64) {
  if not @is_on { return }
  if @audio is none and window.supports("AudioContext") { @audio = AudioContext() }
  context = @audio else return
  for i, frequency in frequencies {
    start = context.current_time + beat * F64(i)
    tone = OscillatorNode(context, frequency: frequency, type: wave)
    volume = GainNode(context)
    volume.gain.set_value_at_time(0.05, start)
    volume.gain.exponential_ramp_to_value_at_time(0.001, start + 3.0 * beat)
    tone.connect(volume)
    volume.connect(context.destination)
    tone.start(start)
    tone.stop(start + 3.0 * beat)
  }
}
