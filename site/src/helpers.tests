import test_tabs { BrowserTab, css, wait }
import ./acoustics/sound { Sound }
import ./challenges/stage { Stage }
import ./speaker { Speaker }

pub const map: Text = css("#plaza")

pub data SilentSpeaker {}

pub SilentSpeaker is Speaker {
  fn wake(self) {}
  fn play(self, _sound: Sound) {}
  fn hush(self) {}
}

// Each stride is half a meter.
pub fn walk(tab: BrowserTab, key: Str, strides: Int) {
  for _ in 0..strides { tab.press_in(map, key) }
}

pub fn clap_and_hear(tab: BrowserTab) {
  tab.click("Clap")
  tab.click("Skip to sound")
  wait(1s)
}

pub fn drag(tab: BrowserTab, from: (F64, F64), to: (F64, F64)) {
  tab.point_at(map, from.0, from.1)
  tab.pointer_down()
  tab.point_at(map, to.0, to.1)
  tab.pointer_up()
}

// Goes to a plaza, and drags the player from its start.
pub fn stand(tab: BrowserTab, stage: Stage, x: F64, y: F64, bearing: Int) {
  tab.click(css("[role=tab]", text: stage.label))
  start = stage.level().start.from
  drag(tab, (start.x, start.y), (x, y))
  tab.type("Aim", "{bearing}")
}
