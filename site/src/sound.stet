// The office is silent behind its glass. These are the sounds on the washer's side.
import browser
import storage
import ./rules/notebook { carried_news }
import ./rules/week { Move, Week }

pub type Cue = squeak | tick | knock | scribble | whisper | discovery | delivery | home_time

// `pitches` are in hertz, and each slides to `slide` times its own. The rest are in seconds.
type Tune { pitches: List<F64>, gap: F64 = 0.1, length: F64 = 0.1, slide: F64 = 1.0 }

table tune_of(cue: Cue) -> Tune {
  :squeak    => Tune { pitches: [620.0, 740.0], gap: 0.2, length: 0.16, slide: 1.6 }
  :tick      => Tune { pitches: [520.0, 390.0], gap: 0.18, length: 0.05 }
  :knock     => Tune { pitches: [240.0, 240.0, 240.0], gap: 0.17, length: 0.08, slide: 0.5 }
  :scribble  => Tune { pitches: [800.0, 950.0, 760.0, 1000.0], gap: 0.14, slide: 1.3 }
  :whisper   => Tune { pitches: [1500.0, 1300.0, 1400.0], gap: 0.08, length: 0.06, slide: 0.8 }
  :discovery => Tune { pitches: [659.0, 988.0], length: 0.7 }
  :delivery  => Tune { pitches: [523.0, 659.0, 784.0, 1047.0, 1319.0], gap: 0.13, length: 1.0 }
  :home_time => Tune { pitches: [523.0, 392.0, 330.0, 262.0], gap: 0.16, length: 0.7 }
}

live muted = storage.slot("muted", false)
pub live is_muted = @muted.value

// A browser allows sound only after a click or a key press, so this is made for the first one.
var audio: AudioContext? = none

pub fn toggle() { @muted.set(not @is_muted) }

pub fn cue_for(move: Move, before: Week, after: Week) -> Cue {
  if reader_count(after) > reader_count(before) { return :delivery }
  if carried_news(after).size > carried_news(before).size { return :discovery }
  match move {
    :drop(_) | :work(:lower) => :squeak
    :work(:linger) => :tick
    :work(:tap) => :knock
    :work(:write(_)) => :scribble
    :work(:gossip) => :whisper
    :go_home => :home_time
  }
}

fn reader_count(week: Week) -> Int {
  week.occupants.count(occupant => occupant.reading is not none)
}

pub fn play(cue: Cue) {
  if @is_muted { return }
  if @audio is none and window.supports("AudioContext") { @audio = AudioContext() }
  context = @audio else return
  tune = tune_of(cue)
  for i, pitch in tune.pitches {
    ring(context, tune, pitch, context.current_time + tune.gap * F64(i))
  }
}

fn ring(context: AudioContext, tune: Tune, pitch: F64, start: F64) {
  end = start + tune.length
  tone = OscillatorNode(context, type: :triangle)
  tone.frequency.set_value_at_time(pitch, start)
  tone.frequency.exponential_ramp_to_value_at_time(pitch * tune.slide, end)

  // Low notes sound quieter, so they're played louder.
  volume = GainNode(context)
  volume.gain.set_value_at_time(50.0 / pitch, start)
  volume.gain.exponential_ramp_to_value_at_time(0.001, end)
  tone.connect(volume)
  volume.connect(context.destination)
  tone.start(start)
  tone.stop(end)
}
