// The way out to the loudspeaker. It's a port, so that a test can listen in.
import browser
import ./synth { Sound }
import ./tape

pub port Speaker {
  play(sound: Sound)

  // Stops the tune that's playing, if there is one.
  stop_tune()
}

// A browser allows sound only after a click or a key press, so this is made for the first one.
var audio: AudioContext? = none
var tune: AudioBufferSourceNode? = none

pub data WebAudio {}

pub WebAudio is Speaker {
  fn play(self, sound: Sound) { start(sound) }

  fn stop_tune(self) { stop() }
}

fn stop() {
  if @tune is some(source) { source.stop() }
  @tune = none
}

fn start(sound: Sound) {
  if @audio is none and window.supports("AudioContext") { @audio = AudioContext() }
  context = @audio else return
  wake(context)

  samples = synth.render(sound)
  buffer = AudioBuffer(length: samples.size, sample_rate: tape.sample_rate)
  buffer.copy_to_channel(samples, 0)
  source = AudioBufferSourceNode(context, buffer: buffer)
  source.connect(context.destination)
  source.start()
  if sound is :truck(_) | :birds(_) { @tune = source }
}

// A phone suspends a page's sound for a call, or while it's in the background.
action wake(context: AudioContext) {
  overlap if running

  await context.resume() catch _ {}
}
