import json
import test_tabs { css, open_tab }
import ./helpers {
  SilentSpeaker, clap_and_hear, names, off_outline, open_workshop, outcome, place_of, refusal,
  tally, walk,
}
import ./speaker { Speaker }
import ./workshop/piece { Piece }
import ./workshop/samples { hedge, wall }

with test_tabs, Speaker = SilentSpeaker {}

test "it starts with Chirp's stairway, whose chirp wins nothing here" {
  tab = open_workshop()
  expect place_of(tab, "player") == "translate(32.00 20.00)" and tab.value("Aim") == "90"
  clap_and_hear(tab)
  expect tally(tab) == "72 paths"
  expect outcome(tab) == "That's a falling chirp. 72 echoes, 7.8 semitones and 75 dB."
  expect tab.count(css(".tick")) == 0
}

test "its people are kept across tabs and reloads" {
  tab = open_workshop()
  tab.click("Let a friend listen")
  tab.click("Walk and aim")
  walk(tab, "left", 2)
  walk(tab, "shift+up", 1)
  tab.type("Aim", "45")
  tab.click("Free play")
  expect place_of(tab, "player") == "translate(34.00 15.00)" and tab.count(css(".friend")) == 0
  if each(false, true) { tab.reload() }
  tab.click("Workshop")
  expect place_of(tab, "player") == "translate(31.00 20.00)" and tab.value("Aim") == "45"
  expect place_of(tab, "friend") == "translate(10.00 17.50)"
}

fn saved_with(pieces: [Piece]) -> Text { json.encode(Plan { ..starting_plan, pieces }) }

test "a saved plaza that's damaged or invalid gives way to the starting one, and wins stay" {
  tab = open_tab("/")
  tab.store(:local, "progress", `{"won":["flutter"]}`)
  whole = saved_with([wall(28.0, 10.0, 28.0, 30.0)])
  tab.store(:local, "workshop", whole)
  tab.click("Workshop")
  expect tab.count(css(".stone")) == 1 and tab.count(css(".tread")) == 0

  damaged = each<Text>(
    whole.first_bytes(40),
    "null",
    whole.replace("wall", "moat"),
    whole.replace("28", "1e300"),
    saved_with([wall(32.5, 10.0, 32.5, 30.0)]),
    json.encode(starting_plan).replace("72", "9223372036854775807"),
    whole.replace(`"off":[]`, `"off":[1]`),
    whole.replace(`"off":[]`, `"off":[-1]`),
  )
  tab.store(:local, "workshop", damaged)
  tab.reload()
  tab.click("Workshop")
  expect tab.count(css(".stone")) == 0 and tab.count(css(".tread")) == 72
  expect tab.count(css(".tick")) == 1
}

test "a plaza that was saved before pieces had a switch opens with them all on" {
  tab = open_tab("/")
  old_save = `{"pieces":[{"wall":{"from":{"x":28,"y":10},"to":{"x":28,"y":30}}},`
    + `{"column":{"x":40,"y":20}}],"stance":{"from":{"x":31,"y":20},"bearing":90}}`
  tab.store(:local, "workshop", old_save)
  tab.reload()
  tab.click("Workshop")
  expect names(tab) == ["Wall 1", "Column 1"]
  expect tab.count(css(".stone")) == 2 and place_of(tab, "player") == "translate(31.00 20.00)"
}

test "a plaza that was saved with a wall across the steps opens with that wall off" {
  tab = open_tab("/")
  built = starting_plan.pieces + [hedge(10.0, 10.0, 10.0, 20.0), wall(41.0, 9.5, 51.5, 20.0)]
  tab.store(:local, "workshop", saved_with(built))
  if each(false, true) { tab.reload() }
  tab.click("Workshop")
  expect names(tab) == ["Stairway", "Hedge 1", "Wall 1 (off)"]
  expect off_outline(tab) == "M 41.00 9.50 L 51.50 20.00"
  clap_and_hear(tab)
  expect tally(tab) == "72 paths"
  expect outcome(tab) == "That's a falling chirp. 72 echoes, 7.8 semitones and 75 dB."

  tab.type("Piece", "Wall 1 (off)")
  tab.click("On")
  expect refusal(tab) == "The wall would overlap the stairway." and not tab.is_checked("On")
}

test "a friend finds room when their usual places are built on" {
  tab = open_workshop()
  tab.store(:local, "workshop", saved_with([wall(5.0, 18.0, 20.0, 18.0)]))
  tab.click("Let a friend listen")
  expect place_of(tab, "friend") == "translate(10.00 17.00)"
}

test "a change in another browser tab shows here, and drops the clap" {
  (one, other) = (open_workshop(), open_workshop())
  clap_and_hear(one)
  other.click("Walk and aim")
  walk(other, "left", 1)
  expect place_of(one, "player") == "translate(31.50 20.00)" and one.is_disabled("Hear it again")
}
