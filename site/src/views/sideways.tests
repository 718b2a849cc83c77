// Plays on a phone that's held sideways. Only a finger scrolls here, since a click or a change of
// focus would bring its target into view even where nobody could.
import test_tabs { BoundingBox, BrowserTab, css, open_blank_tab, wait }
import ../challenges/stage { Stage }
import ../helpers { SilentSpeaker, map, outcome }
import ../speaker { Speaker }

with test_tabs, Speaker = SilentSpeaker {}

const page: Text = css("html")

data Phone { tab: BrowserTab, width: F64, height: F64 }

// One that starts upright is turned once the page is open.
fn Phone.new(width: Int, height: Int, starts_upright: Bool = false) -> Phone {
  tab = open_blank_tab()
  tab.add_touch_screen()
  tab.set_frame_rate(4)
  if starts_upright { tab.resize(390, 800) } else { tab.resize(width, height) }
  tab.visit("/")
  tab.resize(width, height)
  Phone { tab, width: F64(width), height: F64(height) }
}

fn Phone.shows(self, target: Str) -> Bool {
  BoundingBox { x, y, width, height } = @tab.bounding_box(target)
  x >= 0.0 and y >= 0.0 and x + width <= @width and y + height <= @height
}

// Swipes under the right thumb, until all of the target is on the screen.
fn Phone.reach(self, target: Str) {
  for _ in 0..12 {
    if @shows(target) { return }
    direction = if @tab.bounding_box(target).y < 0.0 { 1.0 } else { -1.0 }
    (x, y) = (@width - 60.0, @height / 2.0 - @tab.bounding_box(page).y)
    @tab.finger_down(page, x, y - direction * @height / 4.0)
    @tab.finger_move(page, x, y + direction * @height / 4.0)
    @tab.finger_up()
  }

  expect @shows(target)
}

fn Phone.tap(self, target: Str) {
  @reach(target)
  @tab.tap(target)
}

test "by touch alone, I read the task, clap, and build" {
  set_time_limit(180s)
  (width, height) = each((844, 390), (800, 360), (667, 375))
  phone = Phone(width, height, starts_upright: each(false, true))
  phone.reach(css("h2 + p"))
  phone.tap("Clap")
  expect phone.shows(map) and phone.shows("Clap")
  phone.tap("Skip to sound")
  wait(1s)
  phone.reach(css("#outcome"))
  expect outcome(phone.tab).starts_with("Not yet.")

  for target in ["Workshop", "Add column", "On"] { phone.tap(target) }
  expect phone.tab.texts(css("[aria-label=Piece] option")) == ["Stairway", "Column 1 (off)"]
  for field in ["Center east", "Center south"] { phone.reach(field) }
  phone.tap("Chirp")
  expect phone.tab.texts(css("h2")) == ["The bird in the stairs"]
}

type Width = Int where 560 <= it <= 1000
type Height = Int where 300 <= it <= 600

test "on any sideways screen, the map shows with Clap, and a finger gets to both ends of the page" (
  stage: Stage,
  width: Width,
  height: Height,
) {
  set_time_limit(180s)
  phone = Phone(width, min(height, width * 2 / 3))
  own_tab = css("[role=tab]", text: stage.label)
  phone.tap(own_tab)
  phone.reach("Clap")
  expect phone.shows(map) and not phone.tab.overflows_horizontally(page)
  for target in ["How it works, and keys", own_tab] { phone.reach(target) }
}
