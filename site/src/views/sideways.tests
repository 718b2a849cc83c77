// Plays on a phone that's held sideways. Only a finger scrolls here, since a click or a change of
// focus would bring its target into view even where nobody could.
import test_tabs { css, open_blank_tab, wait }
import ../challenges/stage { Stage }
import ../helpers { Phone, SilentSpeaker, map, names, outcome, swipe, tab_of }
import ../speaker { Speaker }

with test_tabs, Speaker = SilentSpeaker {}

const page: Text = css("html")

// One that starts upright is turned once the page is open.
fn sideways_phone(width: Int, height: Int, starts_upright: Bool = false) -> Phone {
  tab = open_blank_tab()
  tab.add_touch_screen()
  tab.set_frame_rate(4)
  if starts_upright { tab.resize(390, 800) } else { tab.resize(width, height) }
  tab.visit("/")
  Phone(tab, width, height)
}

// Swipes under the right thumb, until all of the target is on the screen.
fn reach(phone: Phone, target: Str) {
  for _ in 0..12 {
    if phone.shows([target]) { return }
    direction = if phone.tab.bounding_box(target).y < 0.0 { 1.0 } else { -1.0 }
    (x, y) = (phone.width - 60.0, phone.height / 2.0 - phone.tab.bounding_box(page).y)
    phone.tab.finger_down(page, x, y - direction * phone.height / 4.0)
    phone.tab.finger_move(page, x, y + direction * phone.height / 4.0)
    phone.tab.finger_up()
  }

  expect phone.shows([target])
}

fn tap(phone: Phone, target: Str) {
  reach(phone, target)
  phone.tab.tap(target)
}

test "by touch alone, I read the task, clap, and build" {
  set_time_limit(180s)
  (width, height) = each((844, 390), (800, 360), (667, 375))
  phone = sideways_phone(width, height, starts_upright: each(false, true))
  reach(phone, css("h2 + p"))
  tap(phone, "Clap")
  expect phone.shows([map, "Clap"])
  tap(phone, "Skip to sound")
  wait(1s)
  reach(phone, css("#outcome"))
  expect outcome(phone.tab).starts_with("Not yet.")

  for target in ["Workshop", "Add column", "On"] { tap(phone, target) }
  expect names(phone.tab) == ["Stairway", "Column 1 (off)"]
  for field in ["Center east", "Center south"] { reach(phone, field) }
  tap(phone, "Chirp")
  expect phone.tab.texts(css("h2")) == ["The bird in the stairs"]
}

test "a drag on the map still walks, aims and builds, and doesn't scroll" {
  set_time_limit(120s)
  phone = sideways_phone(844, 390)
  swipe(phone.tab, (11.0, 20.0), (11.0, 10.0))
  swipe(phone.tab, (30.0, 30.0), (31.0, 30.0))
  expect phone.tab.value("Aim") == "135" and phone.tab.bounding_box(page).y == 0.0

  for target in ["Workshop", "Add column"] { tap(phone, target) }
  swipe(phone.tab, (24.0, 20.0), (24.0, 30.0))
  expect phone.tab.value("Center south") == "30"
}

test "a swipe that starts on the slider's track doesn't aim, and its thumb still does" {
  set_time_limit(120s)
  tab = sideways_phone(844, 390).tab
  slider = tab.bounding_box("Aim")
  (thumb, y) = (slider.x + slider.width * 0.27, slider.y + slider.height / 2.0)
  tab.finger_down(page, thumb, y)
  tab.finger_move(page, slider.x - 20.0, y)
  tab.finger_up()
  expect tab.value("Aim") == "0"

  tab.finger_down(page, slider.x + slider.width / 2.0, y)
  tab.finger_move(page, slider.x + slider.width / 2.0, y - 100.0)
  tab.finger_up()
  expect tab.value("Aim") == "0" and tab.bounding_box(page).y < 0.0
}

test "on any sideways screen, the map shows with Clap, and a finger gets to both ends of the page" {
  set_time_limit(300s)

  // These are on both sides of each width and height at which the layout changes.
  (width, height) = each(
    (480, 320),
    (568, 260),
    (667, 375),
    (737, 481),
    (800, 360),
    (844, 390),
    (896, 600),
    (897, 480),
    (897, 481),
    (932, 340),
  )
  phone = sideways_phone(width, height)
  for stage in Stage.all {
    tap(phone, tab_of(stage))
    reach(phone, "Clap")
    expect phone.shows([map]) and not phone.tab.overflows_horizontally(page)
  }

  for target in ["How it works, and keys", "Chirp"] { reach(phone, target) }
}
