import test_tabs { BrowserTab, css, wait }
import ./acoustics/sound { Sound }
import ./speaker { Speaker }

pub const map: Text = css("#plaza")

pub data SilentSpeaker {}

pub SilentSpeaker is Speaker {
  fn wake(self) {}
  fn play(self, _sound: Sound) {}
  fn hush(self) {}
}

// Each stride is half a meter.
pub fn walk(tab: BrowserTab, key: Str, strides: Int) {
  for _ in 0..strides { tab.press_in(map, key) }
}

pub fn clap_and_hear(tab: BrowserTab) {
  tab.click("Clap")
  tab.click("Skip to sound")
  wait(1s)
}
