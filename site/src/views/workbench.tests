import test_tabs { css, wait }
import ../acoustics/beam { Clap }
import ../acoustics/stairway { Stairway }
import ../acoustics/vector { Vector }
import ../helpers {
  SilentSpeaker, build, clap_and_hear, map, names, open_workshop, outcome, place_of, refusal,
  shown_path, stone_wall, store_plan, tally, type_numbers, walk,
}
import ../speaker { Speaker }
import ../workshop/layout { Plan }
import ../workshop/piece { Piece }
import ../workshop/samples { crowded_room, curve, post }

with test_tabs, Speaker = SilentSpeaker {}

test "other steps change the chirp, and low ones make a steady tone" {
  set_time_limit(120s)
  tab = open_workshop()
  tab.type("Step depth", "0.5")
  tab.click("Apply")
  expect refusal(tab) == "The stairway would leave the map."
  expect tab.count(css(".tread")) == 72 and tab.is_disabled("Undo")

  tab.type("Steps", "40")
  tab.press_in("Steps", "enter")
  expect refusal(tab) == "" and tab.count(css(".tread[width='0.5']")) == 40
  expect tab.is_focused("Steps")
  clap_and_hear(tab)
  expect outcome(tab) == "That's a falling chirp. 40 echoes, 3.6 semitones and 73 dB."
  expect tab.texts(css(".hertz")) == ["370 Hz", "299 Hz"]

  tab.type("Step height", "0.1")
  tab.click("Apply")
  expect tab.is_disabled("Hear it again") and tab.is_visible("From the side, 4 m high")
  expect tab.attribute(css(".stairs"), "d") is some(d) and d.contains("v -0.1 h 0.5 ".repeat(40))
  clap_and_hear(tab)
  expect outcome(tab) == "That's a steady tone. 40 echoes and 73 dB."
  expect tab.texts(css(".hertz")) == ["357 Hz", "338 Hz"]
}

test "two walls make a flutter, whose seam can't be built over" {
  set_time_limit(120s)
  tab = open_workshop()
  tab.click("Remove")
  expect tab.is_visible("The plaza is empty. Add a piece to hear an echo.")
  build(tab, "wall", [40.0, 10.0, 40.0, 20.0])
  build(tab, "wall", [40.0, 20.0, 40.0, 30.0])
  clap_and_hear(tab)
  expect tally(tab) == "1 path"
  expect shown_path(tab) == "Path 1: 16.0 m · 46.6 ms · 75 dB · wall"

  tab.click("Add wall")
  type_numbers(tab, [40.0, 15.0, 40.0, 25.0])
  expect refusal(tab) == "Two straight pieces would run along the same stretch."
  type_numbers(tab, [24.0, 10.0, 24.0, 30.0])
  clap_and_hear(tab)
  expect outcome(tab) == "That's a flutter. 6 echoes and 76 dB."
  expect names(tab) == ["Wall 1", "Wall 2", "Wall 3"]
}

test "a refused edit keeps the last clap, and so does one that changes nothing" {
  tab = open_workshop()
  clap_and_hear(tab)
  (typed, why) =
    each(("73", "8 to 72 steps"), ("", "needs a number"), ("1e30", "8 to 72"), ("72.2", ""))
  tab.type("Steps", typed)
  tab.click("Apply")
  expect refusal(tab).contains(why) and refusal(tab).is_empty() == why.is_empty()
  expect tally(tab) == "72 paths" and tab.is_disabled("Undo")
  if why.is_empty() { expect tab.value("Steps") == "72" }
}

test "typed numbers snap, and a stairway can be turned" {
  tab = open_workshop()
  tab.type("Climbs", "north")
  type_numbers(tab, [50.2, 29.8])
  expect tab.value("Foot east") == "50" and tab.value("Foot south") == "30"
  expect tab.count(css("g[transform='translate(50.00 30.00) rotate(-90)'] .tread")) == 72
  tab.click("Undo")
  expect tab.value("Foot east") == "41" and tab.value("Climbs") == "east"
}

test "the form says when it has something to apply" {
  tab = open_workshop()
  note = css("form p")
  expect tab.texts(note) == ["Lengths are in meters."]
  tab.type("Steps", "40")
  expect tab.texts(note) == ["Press Apply or Enter to build this."]
  tab.click("Apply")
  expect tab.texts(note) == ["Lengths are in meters."]

  tab.type("Climbs", "north")
  expect tab.texts(note) == ["Press Apply or Enter to build this."]
  tab.type("Climbs", "east")
  expect tab.texts(note) == ["Lengths are in meters."]
}

test "Undo puts back a wall and me, and a reload keeps them" {
  tab = open_workshop()
  wall = "M 28.00 10.00 L 28.00 30.00"
  build(tab, "wall", [28.0, 10.0, 28.0, 30.0])
  type_numbers(tab, [32.5, 10.0, 32.5, 30.0])
  expect refusal(tab).starts_with("You're in the way.") and stone_wall(tab) == wall

  tab.click("Remove")
  tab.click("Walk and aim")
  walk(tab, "left", 8)
  expect place_of(tab, "player") == "translate(28.00 20.00)" and stone_wall(tab) is none
  tab.click("Undo")
  expect place_of(tab, "player") == "translate(32.00 20.00)" and stone_wall(tab) == wall

  tab.click("Flutter")
  tab.reload()
  tab.click("Workshop")
  expect place_of(tab, "player") == "translate(32.00 20.00)" and stone_wall(tab) == wall
  expect tab.count(css(".tread")) == 72
  tab.click("Start over")
  expect stone_wall(tab) is none
  tab.click("Undo")
  expect stone_wall(tab) == wall
}

test "Redo puts people where they stood for that edit, and a new edit ends it" {
  tab = open_workshop()
  tab.click("Let a friend listen")
  build(tab, "column", [30.0, 20.0])
  tab.click("Walk and aim")
  walk(tab, "up", 4)
  tab.click("Undo")
  walk(tab, "left", 4)
  walk(tab, "shift+down", 2)
  tab.click("Redo")
  expect place_of(tab, "player") == "translate(32.00 20.00)" and tab.value("Center east") == "30"
  expect place_of(tab, "friend") == "translate(10.00 18.00)" and tab.is_disabled("Redo")
  tab.click("Undo")
  tab.click("Start over")
  expect tab.is_disabled("Redo") and tab.count(css(".friend")) == 0
}

test "sixty edits can be undone and redone" {
  set_time_limit(120s)
  tab = open_workshop()
  for steps in 8..68 {
    tab.type("Steps", "{steps}")
    tab.click("Apply")
  }

  for _ in 0..60 { tab.click("Undo") }
  expect tab.count(css(".tread")) == 72 and tab.is_disabled("Undo")
  for _ in 0..60 { tab.click("Redo") }
  expect tab.count(css(".tread")) == 67 and tab.is_disabled("Redo")
}

test "Undo never wipes out what was built in another browser tab" {
  (one, other) = (open_workshop(), open_workshop())
  one.click("Add wall")
  other.click("Add column")
  expect one.count(css(".stone")) == 2 and one.is_disabled("Undo")
}

test "building goes on when nothing can be saved" {
  tab = open_workshop()
  tab.set_storage_full(true)
  tab.click("Add wall")
  tab.click("Add wall")
  expect tab.count(css(".stone")) == 2
}

test "a seventeenth column is refused, a clap among sixteen is too intricate, and building goes on" {
  set_time_limit(180s)
  tab = open_workshop()
  store_plan(tab, crowded_room(columns: 16))
  tab.click("Add column")
  expect refusal(tab) == "There can be only 16 columns."

  tab.click("Clap")
  tab.press_in(map, "enter")
  wait(10s)
  expect outcome(tab).starts_with("That clap is too intricate") and refusal(tab) == ""
  expect Speaker.play.calls.is_empty() and tab.count(css(".stem, canvas, #tally")) == 0

  tab.click("Start over")
  clap_and_hear(tab)
  expect tally(tab) == "72 paths" and Speaker.play.calls.size == 1
}

test "a small plaza that's too intricate stays so, until a column is switched off" {
  set_time_limit(180s)
  (foot, uphill) = (Vector(38.5, 21.0), Vector(1.0, 0.0))
  pieces = [
    Piece.stairway(Stairway { foot, uphill, width: 14.5, steps: 50, tread: 0.2, rise: 0.14 }),
    curve(35.0, 22.0, 3.5, 146.0, 53.0),
    post(34.5, 19.5),
    post(33.5, 24.5),
    post(32.5, 21.0),
  ]
  tab = open_workshop()
  store_plan(tab, Plan { pieces, stance: Clap { from: Vector(36.5, 23.5), bearing: 93.0 } })
  for _ in 0..2 {
    tab.click("Clap")
    expect outcome(tab).starts_with("That clap is too intricate")
  }

  tab.type("Piece", "Column 3")
  tab.click("On")
  expect not outcome(tab).contains("too intricate")
  tab.click("Clap")
  expect not outcome(tab).contains("too intricate") and tab.is_visible("Skip to sound")
}
