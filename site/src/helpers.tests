import test_tabs { BrowserTab, css, open_tab, wait }
import ./acoustics/sound { Sound }
import ./challenges/stage { Stage }
import ./speaker { Speaker }

pub const map: Text = css("#plaza")

pub data SilentSpeaker {}

pub SilentSpeaker is Speaker {
  fn wake(self) {}
  fn play(self, _sound: Sound) {}
  fn hush(self) {}
}

// Each stride is half a meter.
pub fn walk(tab: BrowserTab, key: Str, strides: Int) {
  for _ in 0..strides { tab.press_in(map, key) }
}

pub fn clap_and_hear(tab: BrowserTab) {
  tab.click("Clap")
  tab.click("Skip to sound")
  wait(1s)
}

pub fn drag(tab: BrowserTab, from: (F64, F64), to: (F64, F64)) {
  tab.point_at(map, from.0, from.1)
  tab.pointer_down()
  tab.point_at(map, to.0, to.1)
  tab.pointer_up()
}

// Goes to a plaza, and drags the player from its start.
pub fn stand(tab: BrowserTab, stage: Stage, x: F64, y: F64, bearing: Int) {
  tab.click(css("[role=tab]", text: stage.label))
  start = stage.level().start.from
  drag(tab, (start.x, start.y), (x, y))
  tab.type("Aim", "{bearing}")
}

pub fn open_workshop() -> BrowserTab {
  tab = open_tab("/")
  tab.click("Workshop")
  tab
}

pub fn place_of(tab: BrowserTab, person: Str) -> Text? {
  tab.attribute(css("#plaza .{person}"), "transform")
}

pub fn outcome(tab: BrowserTab) -> Text { tab.texts(css("#outcome")).join("") }
pub fn refusal(tab: BrowserTab) -> Text { tab.texts(css("#refusal")).join("") }

// Types over the chosen piece's first few numbers, and applies them.
pub fn type_numbers(tab: BrowserTab, values: [F64]) {
  for i, value in values {
    tab.type(css("form label:nth-child({i + 1}) input"), "{value}")
  }

  tab.click("Apply")
}

pub fn build(tab: BrowserTab, noun: Str, values: [F64]) {
  tab.click("Add {noun}")
  type_numbers(tab, values)
  expect refusal(tab) == ""
}

// The outline of the straight or curved stone wall that's on the map. There mustn't be several.
pub fn stone_wall(tab: BrowserTab) -> Text? {
  wall = css("#plaza .stone path")
  if tab.count(wall) == 0 { none } else { tab.attribute(wall, "d") }
}
