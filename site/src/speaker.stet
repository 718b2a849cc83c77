// The page's one way to make a sound. It's a port so that tests can listen to what's played.
import browser
import ./acoustics/sound { Sound, sample_rate }

pub port Speaker {
  // A browser allows sound only if it's asked during a click or a key press.
  wake()

  // This cuts off whatever was playing.
  play(sound: Sound)
  hush()
}

pub data BrowserSpeaker {}

var audio: AudioContext? = none
var playing: AudioBufferSourceNode? = none

pub BrowserSpeaker is Speaker {
  fn wake(self) { open_audio() }
  fn play(self, sound: Sound) { start(sound) }
  fn hush(self) { stop() }
}

fn open_audio() {
  if @audio is none and window.supports("AudioContext") { @audio = AudioContext() }
  resume_audio()
}

// A phone suspends a page's sound when it takes a call.
action resume_audio() {
  restart if running

  context = @audio else return
  await context.resume()
}

fn start(sound: Sound) {
  stop()
  context = @audio else return
  if sound.samples.is_empty() { return }

  buffer = AudioBuffer(length: sound.samples.size, sample_rate: sample_rate)
  buffer.copy_to_channel(sound.samples.map(sample => F32(sample * sound.volume)), 0)
  source = AudioBufferSourceNode(context, buffer: buffer)
  source.connect(context.destination)
  source.start()
  @playing = source
}

fn stop() {
  if @playing is some(source) { source.stop() }
  @playing = none
}
