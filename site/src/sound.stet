// The sound of a flush, made from filtered noise: the hiss of the jet and the rumble of the ball.
import browser
import random
import ./game
import ./rules/flush { top_speed }

pub var is_on = false

// A browser allows sound only after a click or a key press, so this is made when it's switched on.
var voices: Voices? = none

data Voices { hiss: GainNode, rumble: GainNode }

pub fn switch(is_on: Bool) {
  @is_on = is_on
  if is_on and @voices is none and window.supports("AudioContext") {
    context = AudioContext()
    source = noise(context)
    @voices = Voices {
      hiss: voice(source, :bandpass, 1100.0),
      rumble: voice(source, :lowpass, 110.0),
    }
  }
}

fn noise(context: AudioContext) -> AudioNode {
  var rng = random.new(1)
  samples = List.filled_by(88_200, _ => F32(2.0 * rng.float() - 1.0))
  buffer = context.create_buffer(1, samples.size, 44_100)
  buffer.copy_to_channel(samples, 0)
  source = AudioBufferSourceNode(context, buffer: buffer, loop_value: true)
  source.start()
  source
}

fn voice(source: AudioNode, kind: BiquadFilterType, frequency: F64) -> GainNode {
  filter = BiquadFilterNode(source.context, type: kind, frequency: frequency)
  volume = GainNode(source.context, gain: 0.0)
  source.connect(filter)
  filter.connect(volume)
  volume.connect(source.context.destination)
  volume
}

task play {
  run while @is_on
  restart on game.job.running()?.ticks

  Voices { hiss, rumble } = @voices else return
  flush = game.job.running() else return
  swell(hiss, 0.16 * min(F64(flush.jet) / 120.0, 1.0))
  swell(rumble, 1.5 * F64(flush.speed) / F64(top_speed))
}

// Each swell dies away unless another follows, so the sound stops whenever the flush does.
fn swell(voice: GainNode, loudness: F64) {
  now = voice.context.current_time
  voice.gain.cancel_scheduled_values(now)
  voice.gain.set_target_at_time(loudness, now, 0.06)
  voice.gain.set_target_at_time(0.0, now + 0.3, 0.1)
}
