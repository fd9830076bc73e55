// Plays sounds through Web Audio. It's behind a port, so that a test can listen in its place.
import browser
import random
import ./tunes { Sound }

pub port Loudspeaker {
  // A browser allows sound only after a click or a key press, so one of those has to call this.
  wake()
  play(sounds: [Sound])

  // Stops all that has been played so far, including the notes that haven't yet begun.
  hush()
}

// Every sound goes through `mixer`, so unplugging that stops them all.
data Output { context: AudioContext, noise: AudioBuffer, mixer: GainNode }

var output: Output? = none

pub data WebAudio {}

pub WebAudio is Loudspeaker {
  fn wake(self) {
    if loudspeaker.output is not none or not window.supports("AudioContext") { return }
    context = AudioContext()
    var rng = random.new(1)
    noise = context.create_buffer(1, 22050, 44100)
    noise.copy_to_channel(Float32Array(List.filled_by(22050, _ => F32(rng.float() * 2.0 - 1.0))), 0)
    loudspeaker.output = Output { context, noise, mixer: new_mixer(context) }
  }

  fn play(self, sounds: [Sound]) {
    if loudspeaker.output is some(output) {
      for sound in sounds { play_one(output, sound) }
    }
  }

  fn hush(self) {
    if edit loudspeaker.output is some(output) {
      output.mixer.disconnect()
      output.mixer = new_mixer(output.context)
    }
  }
}

fn new_mixer(context: AudioContext) -> GainNode {
  mixer = GainNode(context)
  mixer.connect(context.destination)
  mixer
}

fn play_one(out: Output, sound: Sound) {
  start = out.context.current_time + sound.start
  attack = if sound.voice is :breath { 0.05 } else { 0.004 }
  volume = GainNode(out.context, gain: 0)
  volume.gain.set_value_at_time(0, start)
  volume.gain.linear_ramp_to_value_at_time(sound.loudness, start + attack)
  volume.gain.exponential_ramp_to_value_at_time(0.002, start + sound.length)
  volume.connect(out.mixer)

  source = if sound.voice is :crack | :breath {
    hiss(out, sound, volume)
  } else {
    tone(out, sound, volume)
  }

  source.start(start)
  source.stop(start + sound.length)
}

fn hiss(out: Output, sound: Sound, volume: GainNode) -> AudioScheduledSourceNode {
  source = AudioBufferSourceNode(out.context, buffer: out.noise)
  filter = BiquadFilterNode(out.context, type: :bandpass, frequency: sound.pitch)
  source.connect(filter)
  filter.connect(volume)
  source
}

fn tone(out: Output, sound: Sound, volume: GainNode) -> AudioScheduledSourceNode {
  source = OscillatorNode(out.context, frequency: sound.pitch, type: :triangle)
  if sound.voice is :slide(to) {
    start = out.context.current_time + sound.start
    source.frequency.set_value_at_time(sound.pitch, start)
    source.frequency.exponential_ramp_to_value_at_time(to, start + sound.length * 0.7)
  }

  source.connect(volume)
  source
}
