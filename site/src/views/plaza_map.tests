import test_tabs { BrowserTab, css, open_tab }
import ../helpers { clap_and_hear, drag, map, walk }

with test_tabs

fn stands(tab: BrowserTab) -> Text { tab.name_of(map).replace("The plaza. You're ", "") }

test "dragging the player moves them, and pressing elsewhere aims" {
  tab = open_tab("/")
  drag(tab, (12.0, 20.0), (21.0, 25.0))
  tab.point_at(map, 10.0, 15.0)
  expect stands(tab) == "20.0 m east and 25.0 m south, facing 90°."
  tab.pointer_down()
  tab.pointer_up()
  expect stands(tab) == "20.0 m east and 25.0 m south, facing 315°."
  expect tab.value("Aim") == "315"
}

test "only the left button aims" {
  tab = open_tab("/")
  tab.type("Aim", "45")
  clap_and_hear(tab)
  tab.right_click(map)
  expect tab.value("Aim") == "45"
  tab.click("Hear it again")
  expect tab.is_visible("Full speed")
  tab.click(map)
  expect tab.value("Aim") == "90" and tab.is_disabled("Hear it again")
}

test "the player can't be dragged onto the steps" {
  tab = open_tab("/")
  tab.point_at(map, 11.0, 20.0)
  tab.pointer_down()
  tab.point_at(map, 38.0, 20.0)
  tab.point_at(map, 50.0, 20.0)
  expect stands(tab) == "38.0 m east and 20.0 m south, facing 90°."
}

test "a second finger doesn't take over a drag, and an interrupted drag lets go" {
  tab = open_tab("/")
  tab.finger_down(map, 11.0, 20.0)
  tab.finger_down(map, 30.0, 30.0, finger: 2)
  tab.finger_move(map, 30.0, 10.0, finger: 2)
  tab.finger_up(finger: 2)
  tab.finger_move(map, 20.0, 20.0)
  tab.cancel_touch()
  expect stands(tab) == "20.0 m east and 20.0 m south, facing 90°."
  tab.finger_down(map, 20.0, 30.0)
  expect stands(tab) == "20.0 m east and 20.0 m south, facing 180°."
}

test "the keys walk and turn, and a held key repeats" {
  tab = open_tab("/")
  tab.type("Aim", "1")
  for key in ["up", "up", "down", "left", "a", "a", "d"] { tab.press_in(map, key) }
  expect stands(tab) == "10.5 m east and 19.5 m south, facing 359°."
  tab.key_down("right")
  tab.key_repeat("right")
  expect stands(tab) == "11.5 m east and 19.5 m south, facing 359°."
}

test "a stride carries the player past a wall" {
  tab = open_tab("/")
  tab.click("Flutter")

  // The wall is 7.8 m east, and there's no room within 0.9 m of it.
  walk(tab, "left", 11)
  expect stands(tab) == "6.5 m east and 20.0 m south, facing 98°."
}

test "the line of sight ends at the first thing in the way" {
  tab = open_tab("/")
  tab.click("Long way")
  expect tab.attribute(css(".sight"), "d") == "M 32.00 21.00 L 32.00 3.00"
}

test "choosing the same plaza again leaves the player where they are" {
  tab = open_tab("/")
  tab.press_in(map, "right")
  tab.click("Chirp")
  expect stands(tab) == "11.5 m east and 20.0 m south, facing 90°."
}
