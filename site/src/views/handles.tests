import test_tabs { BrowserTab, css }
import ../helpers {
  SilentSpeaker, build, clap_and_hear, drag, map, names, off_outline, open_workshop, outcome,
  place_of, refusal, stone_wall, swipe, tally_of_clap,
}
import ../speaker { Speaker }

with test_tabs, Speaker = SilentSpeaker {}

const first_wall = "M 28.00 10.00 L 28.00 30.00"

fn with_a_wall() -> BrowserTab {
  tab = open_workshop()
  build(tab, "wall", [28.0, 10.0, 28.0, 30.0])
  tab
}

fn is_at_start(tab: BrowserTab) -> Bool {
  place_of(tab, "player") == "translate(32.00 20.00)" and tab.value("Aim") == "90"
}

test "a whole drag is one edit, even if it passes over me" {
  tab = with_a_wall()
  clap_and_hear(tab)
  tab.point_at(map, 28.0, 15.0)
  tab.pointer_down()
  tab.point_at(map, 32.0, 15.0)
  expect refusal(tab).starts_with("You're in the way") and tab.count(css(".refused")) == 1
  tab.point_at(map, 36.1, 16.0)
  expect refusal(tab) == ""
    and tab.attribute(css(".chosen path"), "d") == "M 36.00 11.00 L 36.00 31.00"
  tab.pointer_up()
  expect stone_wall(tab) == "M 36.00 11.00 L 36.00 31.00" and tab.value("From east") == "36"
  expect tab.is_disabled("Hear it again") and is_at_start(tab)

  drag(tab, (36.0, 31.0), (20.0, 31.0))
  expect stone_wall(tab) == "M 36.00 11.00 L 20.00 31.00"
  tab.click("Undo")
  tab.click("Undo")
  expect stone_wall(tab) == first_wall
}

test "a drag that ends where the piece can't be is refused, and changes nothing" {
  tab = with_a_wall()
  clap_and_hear(tab)
  drag(tab, (28.0, 15.0), (50.0, 15.0))
  expect refusal(tab) == "The wall would overlap the stairway." and stone_wall(tab) == first_wall
  expect not tab.is_disabled("Hear it again") and tab.count(css(".refused")) == 0
}

test "an outline can be picked up, dragged onto me and reshaped, and stays off" {
  tab = with_a_wall()
  for key in ["o", "n"] { tab.press_in(map, key) }
  drag(tab, (28.0, 15.0), (32.0, 15.0))
  drag(tab, (32.0, 10.0), (50.0, 10.0))
  expect off_outline(tab) == "M 50.00 10.00 L 32.00 30.00"
  expect stone_wall(tab) is none and refusal(tab) == "" and is_at_start(tab)
}

test "a hedge that's reshaped by its rings is still a hedge, and is saved as one" {
  set_time_limit(120s)
  tab = open_workshop()
  build(tab, "hedge", [37.0, 10.0, 37.0, 30.0])
  expect tally_of_clap(tab) == "0 paths"
  for (from, to) in [((37.0, 30.0), (37.0, 20.0)), ((37.0, 10.0), (35.0, 12.0))] {
    drag(tab, from, to)
    expect names(tab) == ["Stairway", "Hedge 1"] and tally_of_clap(tab) == "72 paths"
    expect outcome(tab) == "That's a falling chirp. 72 echoes, 7.8 semitones and 72 dB."
  }

  saved = `{"pieces":[{"stairway":{"foot":{"x":41,"y":20},"uphill":{"x":1,"y":0},"width":13,`
    + `"steps":72,"tread":0.3,"rise":0.3}},`
    + `{"hedge":{"from":{"x":35,"y":12},"to":{"x":37,"y":20}}}],`
    + `"stance":{"from":{"x":32,"y":20},"bearing":90},"off":[]}`
  expect tab.stored(:local, "workshop") == saved
}

test "a finger that wobbles only chooses a piece, but one that has moved it can go back as far" {
  set_time_limit(120s)
  tab = with_a_wall()
  tab.resize(390, 800)
  tab.type("Piece", "Stairway")
  swipe(tab, (28.0, 15.0), (27.5, 15.0))
  expect tab.value("From east") == "28" and stone_wall(tab) == first_wall

  tab.type("Piece", "Stairway")
  tab.finger_down(map, 28.0, 15.0)
  for east in [27.0, 27.5] { tab.finger_move(map, east, 15.0) }
  tab.finger_up()
  expect stone_wall(tab) == "M 27.50 10.00 L 27.50 30.00"
}

// The stairway is first in the list.
fn chosen_column(tab: BrowserTab) -> Text {
  "Column {tab.value("Piece")} at {tab.value("Center east")}, {tab.value("Center south")}"
}

test "on a phone, a finger takes the column that it's on, though the next one is chosen" {
  set_time_limit(120s)
  tab = open_workshop()
  tab.resize(390, 800)
  for east in [20.0, 22.0] { build(tab, "column", [east, 20.0]) }
  tab.type("Piece", "Column 1")
  swipe(tab, (22.0, 20.0), (22.0, 10.0))
  expect chosen_column(tab) == "Column 2 at 22, 10"
  tab.type("Piece", "Column 1")
  expect chosen_column(tab) == "Column 1 at 20, 20"

  tab.click("Undo")
  expect chosen_column(tab) == "Column 2 at 22, 20"
  tab.finger_down(map, 20.5, 20.0)
  tab.finger_up()
  expect chosen_column(tab) == "Column 1 at 20, 20" and not tab.is_disabled("Redo")
}

test "a drag is called off by Escape, by Undo, or by leaving the building" {
  tab = with_a_wall()
  drag(tab, (50.0, 15.0), (50.0, 16.0))
  tab.point_at(map, 28.0, 15.0)
  tab.pointer_down()
  tab.point_at(map, 20.0, 15.0)
  tab.press_in(map, each("escape", "ctrl+z", "b"))
  tab.point_at(map, 18.0, 15.0)
  tab.pointer_up()
  expect stone_wall(tab) == first_wall and is_at_start(tab)
}

test "while I build, nothing on the map aims or walks me" {
  tab = with_a_wall()
  drag(tab, (10.0, 10.0), (12.0, 30.0))
  drag(tab, (32.0, 20.0), (36.0, 25.0))
  for key in ["up", "down", "a", "d", "d"] { tab.press_in(map, key) }
  expect is_at_start(tab) and stone_wall(tab) == first_wall
}

test "while I walk, nothing on the map moves a piece" {
  tab = with_a_wall()
  tab.click("Walk and aim")
  drag(tab, (28.0, 15.0), (22.0, 20.0))
  drag(tab, (32.0, 20.0), (36.0, 25.0))
  for key in ["up", "delete"] { tab.press_in(map, key) }
  expect place_of(tab, "player") == "translate(36.00 24.50)" and tab.value("Aim") == "270"
  expect stone_wall(tab) == first_wall and tab.count(css(".handle")) == 0
}

test "a piece can be added, moved, reshaped and removed by keyboard alone" {
  tab = open_workshop()
  tab.press_in("Add wall", "enter")
  expect stone_wall(tab) == "M 24.00 16.00 L 24.00 24.00"
  for key in ["right", "up", "up"] { tab.press_in(map, key) }
  tab.type("To east", "20")
  tab.press_in("To east", "enter")
  expect stone_wall(tab) == "M 24.50 15.00 L 20.00 23.00"

  for key in ["n", "delete"] { tab.press_in(map, key) }
  expect tab.count(css(".tread")) == 0 and stone_wall(tab) is not none
  for key in ["delete", "delete", "n", "up"] { tab.press_in(map, key) }
  expect stone_wall(tab) is none
  tab.press_in("Add wall", "ctrl+z")
  tab.press_in(map, "ctrl+z")
  expect tab.count(css(".tread")) == 72
  tab.press_in(map, "ctrl+shift+z")
  expect tab.count(css(".tread")) == 0 and is_at_start(tab)
}
