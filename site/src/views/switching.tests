// Switching pieces off and on, in the page. workshop/off.tests has how they sound, to a tenth of a
// decibel.
import test_tabs { BrowserTab, css }
import ../helpers {
  SilentSpeaker, build, clap_and_hear, map, names, off_outline, open_workshop, outcome, place_of,
  refusal, shown_path, stone_wall, store_plan, tally_of_clap, type_numbers, walk,
}
import ../speaker { Speaker }
import ../workshop/piece { Sort }
import ../workshop/samples { crowded_room }

with test_tabs, Speaker = SilentSpeaker {}

fn with_a_wall_off() -> BrowserTab {
  tab = open_workshop()
  build(tab, "wall", [37.0, 10.0, 37.0, 30.0])
  tab.click("On")
  tab
}

test "the stairway goes with its banks and side view, and O brings it back" {
  tab = open_workshop()
  expect tab.is_checked("On") and tab.count(css(".stairs")) == 1
  tab.click("On")
  expect names(tab) == ["Stairway (off)"] and not tab.is_checked("On")
  expect tab.count(css(".tread, .terrace, .stairs")) == 0 and tab.count(css(".off path")) == 4
  expect tally_of_clap(tab) == "0 paths"

  tab.press_in(map, "o")
  expect names(tab) == ["Stairway"] and tab.is_checked("On") and tab.count(css(".stairs")) == 1
  expect tally_of_clap(tab) == "72 paths"
  expect outcome(tab) == "That's a falling chirp. 72 echoes, 7.8 semitones and 75 dB."
}

test "a wall that's moved while it's off stays off, and comes back where it was put" {
  set_time_limit(120s)
  tab = open_workshop()
  build(tab, "wall", [37.0, 10.0, 37.0, 30.0])
  expect tally_of_clap(tab) == "1 path" and shown_path(tab).contains("29.2 ms · 79 dB")
  tab.click("On")
  expect tab.is_disabled("Hear it again") and stone_wall(tab) is none
  expect tally_of_clap(tab) == "72 paths"

  type_numbers(tab, [36.0, 10.0, 36.0, 30.0])
  expect names(tab) == ["Stairway", "Wall 1 (off)"] and tally_of_clap(tab) == "72 paths"
  expect off_outline(tab) == "M 36.00 10.00 L 36.00 30.00"
  tab.click("On")
  expect stone_wall(tab) == "M 36.00 10.00 L 36.00 30.00"
  expect tally_of_clap(tab) == "1 path" and shown_path(tab).contains("23.3 ms · 81 dB")
}

test "a piece of any sort that's off shows only as a dashed outline, and only in the workshop" {
  tab = open_workshop()
  tab.click("Remove")
  tab.click("Add {each(Sort.all).noun}")
  solid = css(".stone, .hedge, .tread, .shadows *")
  expect tab.count(solid) > 0 and tab.count(css(".off, .dashed")) == 0
  tab.click("On")
  expect tab.count(solid) == 0 and tab.count(css(".off, .dashed")) == 2
  tab.click("Walk and aim")
  expect tab.count(css(".off")) == 1
  tab.click("Free play")
  expect tab.count(css(".off")) == 0
}

test "I walk through a wall that's off, and O does nothing while I walk" {
  tab = with_a_wall_off()
  tab.click("Walk and aim")
  walk(tab, "right", 14)
  tab.press_in(map, "o")
  expect place_of(tab, "player") == "translate(39.00 20.00)" and tally_of_clap(tab) == "72 paths"
}

test "a piece stays off while I'm in its way, and Undo takes me out of it" {
  tab = with_a_wall_off()
  tab.click("Walk and aim")
  walk(tab, "right", 10)
  clap_and_hear(tab)
  tab.click("On")
  expect refusal(tab) == "You're in the way. The wall has to be 0.9 m from everyone."
  expect not tab.is_checked("On") and stone_wall(tab) is none
  expect place_of(tab, "player") == "translate(37.00 20.00)"
    and not tab.is_disabled("Hear it again")

  tab.click("Undo")
  expect tab.is_checked("On") and place_of(tab, "player") == "translate(32.00 20.00)"
}

test "I can build where the stairway is off, and it stays off until there's room" {
  tab = open_workshop()
  tab.click("On")
  build(tab, "column", [50.0, 20.0])
  expect tab.is_checked("On")
  for key in ["n", "o"] { tab.press_in(map, key) }
  expect refusal(tab) == "The column would overlap the stairway."
  expect names(tab) == ["Stairway (off)", "Column 1"]

  for key in ["n", "o", "n", "o"] { tab.press_in(map, key) }
  expect names(tab) == ["Stairway", "Column 1 (off)"] and refusal(tab) == ""
}

test "each switch is one step for Undo and Redo" {
  set_time_limit(120s)
  tab = open_workshop()
  tab.click("Remove")
  build(tab, "wall", [40.0, 10.0, 40.0, 20.0])
  build(tab, "wall", [40.0, 20.0, 40.0, 30.0])
  build(tab, "wall", [24.0, 10.0, 24.0, 30.0])
  tab.click("On")
  expect tally_of_clap(tab) == "1 path" and shown_path(tab).contains("46.6 ms · 75 dB")
  tab.type("Piece", "1")
  tab.click("On")
  expect tally_of_clap(tab) == "1 path" and shown_path(tab).contains("46.6 ms · 72 dB")
  expect names(tab) == ["Wall 1", "Wall 2 (off)", "Wall 3 (off)"]

  for _ in 0..2 { tab.click("Undo") }
  clap_and_hear(tab)
  expect outcome(tab) == "That's a flutter. 6 echoes and 76 dB."
  tab.click("Redo")
  expect names(tab) == ["Wall 1", "Wall 2", "Wall 3 (off)"] and not tab.is_checked("On")
}

test "a hedge stays off after a reload, and in another browser tab, until Start over" {
  tab = open_workshop()
  tab.click("Remove")
  build(tab, "curved wall", [32.0, 20.0, 10.0, 45.0, 135.0])
  build(tab, "hedge", [37.0, 10.0, 37.0, 20.0])
  other = open_workshop()
  tab.click("On")
  expect names(other) == ["Curved wall", "Hedge 1 (off)"]
  other.close()

  tab.click("Flutter")
  tab.reload()
  tab.click("Workshop")
  expect names(tab) == ["Curved wall", "Hedge 1 (off)"]
  expect tally_of_clap(tab) == "1 path" and shown_path(tab).contains("58.3 ms · 80 dB")

  for _ in 0..2 {
    tab.click("On")
    tab.click("Start over")
    expect names(tab) == ["Stairway"] and tab.is_checked("On")
  }
}

test "sixteen columns that are off still count, and a clap among them is heard" {
  set_time_limit(120s)
  tab = open_workshop()
  store_plan(tab, crowded_room(columns: 16))
  tab.type("Piece", "4")
  for _ in 0..16 {
    for key in ["o", "n"] { tab.press_in(map, key) }
  }

  tab.click("Add column")
  expect refusal(tab) == "There can be only 16 columns." and tally_of_clap(tab) == "6 paths"
}

test "removing a piece leaves the others' switches as they were, and a new piece is on" {
  tab = with_a_wall_off()
  tab.click("Add hedge")
  for key in ["n", "delete"] { tab.press_in(map, key) }
  expect names(tab) == ["Wall 1 (off)", "Hedge 1"]
  for key in ["delete", "o", "delete", "o"] { tab.press_in(map, key) }
  tab.click("Add wall")
  expect names(tab) == ["Wall 1"]
}

test "switching doesn't apply numbers that I've typed, or lose them" {
  tab = open_workshop()
  tab.type("Steps", "40")
  for _ in 0..2 { tab.click("On") }
  expect tab.count(css(".tread")) == 72 and tab.value("Steps") == "40"
}

test "O is in the list of keys, for building" {
  tab = open_workshop()
  is_building = each(true, false)
  if not is_building { tab.click("Walk and aim") }
  tab.click("How it works, and keys")
  expect tab.has_text(css("dialog"), "Switch the piece off or on") == is_building
}
