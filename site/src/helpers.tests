// What the page's tests share: the steps that a player takes, and the ways to read the page back.
import json
import test_tabs { BoundingBox, BrowserTab, css, open_tab, wait }
import ./acoustics/sound { Sound }
import ./challenges/stage { Stage }
import ./speaker { Speaker }
import ./workshop/layout { Plan }

pub const map: Text = css("#plaza")

pub fn tab_of(stage: Stage) -> Text { css("[role=tab]", text: stage.label) }

pub data SilentSpeaker {}

pub SilentSpeaker is Speaker {
  fn wake(self) {}
  fn play(self, _sound: Sound) {}
  fn hush(self) {}
}

// Each stride is half a meter.
pub fn walk(tab: BrowserTab, key: Str, strides: Int) {
  for _ in 0..strides { tab.press_in(map, key) }
}

pub fn clap_and_hear(tab: BrowserTab) {
  tab.click("Clap")
  tab.click("Skip to sound")
  wait(1s)
}

pub fn drag(tab: BrowserTab, from: (F64, F64), to: (F64, F64)) {
  tab.point_at(map, from.0, from.1)
  tab.pointer_down()
  tab.point_at(map, to.0, to.1)
  tab.pointer_up()
}

// The same, with a finger.
pub fn swipe(tab: BrowserTab, from: (F64, F64), to: (F64, F64)) {
  tab.finger_down(map, from.0, from.1)
  tab.finger_move(map, to.0, to.1)
  tab.finger_up()
}

// Goes to a plaza, and drags the player from its start.
pub fn stand(tab: BrowserTab, stage: Stage, x: F64, y: F64, bearing: Int) {
  tab.click(tab_of(stage))
  start = stage.level().start.from
  drag(tab, (start.x, start.y), (x, y))
  tab.type("Aim", "{bearing}")
}

pub fn open_workshop() -> BrowserTab {
  tab = open_tab("/")
  tab.click("Workshop")
  tab
}

// The page hears of it as if another browser tab had built it.
pub fn store_plan(tab: BrowserTab, plan: Plan) { tab.store(:local, "workshop", json.encode(plan)) }

pub fn place_of(tab: BrowserTab, person: Str) -> Text? {
  tab.attribute(css("#plaza .{person}"), "transform")
}

pub fn outcome(tab: BrowserTab) -> Text { tab.texts(css("#outcome")).join("") }
pub fn refusal(tab: BrowserTab) -> Text { tab.texts(css("#refusal")).join("") }
pub fn tally(tab: BrowserTab) -> Text { tab.texts(css("#tally")).join("") }
pub fn readings(tab: BrowserTab) -> List<Text> { tab.texts(css("[aria-label=Verdict] b")) }

// Its decibels are rounded down.
pub fn shown_path(tab: BrowserTab) -> Text { tab.texts(css("#path")).join("") }

// The workshop's list of pieces.
pub fn names(tab: BrowserTab) -> List<Text> { tab.texts(css("[aria-label=Piece] option")) }

pub fn tally_of_clap(tab: BrowserTab) -> Text {
  clap_and_hear(tab)
  tally(tab)
}

// Types over the chosen piece's first few numbers, and applies them.
pub fn type_numbers(tab: BrowserTab, values: [F64]) {
  for i, value in values {
    tab.type(css("form label:nth-child({i + 1}) input"), "{value}")
  }

  tab.click("Apply")
}

pub fn build(tab: BrowserTab, noun: Str, values: [F64]) {
  tab.click("Add {noun}")
  type_numbers(tab, values)
  expect refusal(tab) == ""
}

// The outline of the straight or curved stone wall that's on the map. There mustn't be several.
pub fn stone_wall(tab: BrowserTab) -> Text? {
  wall = css("#plaza .stone path")
  if tab.count(wall) == 0 { none } else { tab.attribute(wall, "d") }
}

// The outline of the wall or hedge that's switched off. There mustn't be several.
pub fn off_outline(tab: BrowserTab) -> Text? { tab.attribute(css(".off path"), "d") }

// A tab, and the size of its screen in pixels.
pub data Phone { tab: BrowserTab, width: F64, height: F64 }

pub fn Phone.new(tab: BrowserTab, width: Int, height: Int) -> Phone {
  tab.resize(width, height)
  Phone { tab, width: F64(width), height: F64(height) }
}

// Whether all of these are wholly on the screen.
pub fn Phone.shows(self, targets: [Text]) -> Bool {
  targets.all(target => {
    BoundingBox { x, y, width, height } = @tab.bounding_box(target)
    x >= 0.0 and y >= 0.0 and x + width <= @width and y + height <= @height
  })
}
