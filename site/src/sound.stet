// Plays the tune by the dance's clock, so that the beat that's heard is the one that's judged.
import browser
import storage
import ./art/hat
import ./game
import ./instruments { bow, knock, pluck }
import ./rules/beat
import ./rules/tune { Note, hertz }

// Notes are handed to the browser this many milliseconds before they're to be heard.
const lookahead = 140

// The drone is an open string, a fourth below the keynote.
const drone = -2

live muted = storage.slot("muted", false, shows_notice: false)
pub live is_on = not @muted.value

var audio: AudioContext? = none

pub fn toggle() { @muted.set(@is_on) }

// There is no sound until input.stet has called this.
pub action wake() {
  overlap if running

  if @audio is none and window.supports("AudioContext") { @audio = AudioContext() }
  context = @audio else return
  if context.state != :running {
    await context.resume() catch _ { return }
  }
}

fn speaker() -> AudioContext? {
  context = try @audio
  if @is_on and game.has_music and context.state == :running { context } else { none }
}

task play_tune {
  run while game.has_music and game.on_stage.tune_time() == game.on_stage.time
  restart on game.started_at

  var played_until = game.on_stage.time
  loop {
    _ = await Window.next_frame()
    context = speaker() else continue
    (now, delay) = (game.on_stage.time, speaker_delay(context))
    horizon = now + lookahead + (1000.0 * delay).to_int_clamped(0, 1000)
    for note in tune.notes_between(max(played_until, now), horizon) {
      play(context, note, context.current_time + max(F64(note.start - now) / 1000.0 - delay, 0.0))
    }

    played_until = max(played_until, horizon)
  }
}

// Wireless headphones can be a third of a beat behind.
fn speaker_delay(context: AudioContext) -> F64 {
  if context.supports("outputLatency") { context.output_latency } else { 0.0 }
}

fn play(context: AudioContext, note: Note, start: F64) {
  is_on_beat = note.start % beat.length == 0
  bow(
    context,
    hertz(note.degree),
    start,
    F64(note.length) / 1000.0,
    if is_on_beat { 0.06 } else { 0.042 },
  )
  if is_on_beat {
    bow(context, hertz(drone), start, F64(beat.length) / 1000.0, 0.02)
    knock(context, 300.0, start, 0.45)
  }
}

// Each hop on the beat rings a step higher, as the momentum builds.
task sound_landing {
  restart on game.on_stage.last_landing

  (context, landing) = (speaker() else return, game.on_stage.last_landing else return)
  now = context.current_time
  match game.on_stage.last_leap {
    none if beat.timing(landing) == :on_beat =>
      pluck(context, hertz(7 + game.on_stage.tally.momentum), now)
    some(attempt) if attempt.outcome() == :won => {
      for step, degree in [8, 10, 12, 15] { pluck(context, hertz(degree), now + 0.075 * F64(step)) }
    }
    some(_) => knock(context, 180.0, now, 0.5)
    none => knock(context, 200.0, now, 0.2)
  }
}

task sound_hat {
  run while hat.knock(game.on_stage) is not none

  context = speaker() else return
  knock(context, 1700.0, context.current_time, 0.35)
}
