import test_tabs { BrowserTab, css, open_tab, wait }
import ../helpers { clap_and_hear, map, outcome, readings, stand, tally_of_clap, walk }

with test_tabs

const won_tabs = css("[role=tab]:has(.tick)")

fn targets(tab: BrowserTab) -> List<Text> { tab.texts(css("[aria-label=Verdict] small")) }

test "from far off, the chirp doesn't fall enough" {
  tab = open_tab("/")
  expect readings(tab) == ["–", "–", "–"]
  expect targets(tab) == ["/ 40+", "/ 7.0+ semitones", "/ 62+ dB"]
  clap_and_hear(tab)

  // The paths grow by 0.579 m at the bottom and 0.777 m at the top.
  expect readings(tab) == ["72", "5.0", "68"]
  expect tab.texts(css(".met > :first-child")) == ["Echoes in a row", "Loudness"]
  bars = tab.bounding_boxes(css(".bar div"))
  expect (bars[1].width / bars[0].width).is_near(5.09 / 7.0, 0.01)
  expect outcome(tab).contains("Not yet") and tab.count(won_tabs) == 0
}

test "walking closer wins, once the echo is heard, and the win is remembered" {
  set_time_limit(120s)
  tab = open_tab("/")
  walk(tab, "right", 42)
  tab.click("Clap")
  expect tab.count(won_tabs) == 0
  tab.click("Skip to sound")
  wait(1s)
  tab.click("Hear it again")
  expect outcome(tab).contains("You did it.")
  expect tab.stored(:local, "progress") == `{"won":["chirp"]}`

  tab.click("Next: Flutter")
  expect tab.is_visible("The stuttering court") and tab.is_focused(map)
  expect readings(tab) == ["–", "–"]
  tab.reload()
  expect tab.texts(won_tabs) == ["Chirp"]
}

test "README.md's example runs as it's shown" {
  set_time_limit(120s)
  tab = open_tab("/")
  tab.set_frame_rate(4)
  tab.press("space")
  wait(6s)
  expect outcome(tab) == "Not yet. Move or turn, and clap again."
  expect readings(tab) == ["72", "5.0", "68"]

  for _ in 0..42 { tab.press("right") }
  tab.press("space")
  wait(6s)
  expect outcome(tab).starts_with("You did it.") and tab.is_visible("Next: Flutter")
  expect readings(tab) == ["72", "7.8", "75"]
}

test "a whisper is judged at the friend's ear" {
  set_time_limit(120s)
  tab = open_tab("/")
  tab.click("Whisper")
  clap_and_hear(tab)
  expect outcome(tab).contains("No path reached the listener.")
  walk(tab, "left", 18)
  walk(tab, "up", 4)
  tab.type("Aim", "0")
  clap_and_hear(tab)
  expect tab.texts(won_tabs) == ["Whisper"]
}

test "a whisper is read by its wait and its loudness, and has no pitch" {
  set_time_limit(120s)
  tab = open_tab("/")
  stand(tab, :whisper, 7.0, 28.0, 355)
  expect tally_of_clap(tab) == "2 paths" and tab.texts(won_tabs) == ["Whisper"]
  expect tab.texts(css(".met > :first-child")) == ["Wait for first sound", "Loudness"]
  expect readings(tab) == ["227", "72"] and targets(tab) == ["/ 120+ ms", "/ 68+ dB"]
  expect tab.count(css(".pitch")) == 0
}

test "the last challenge leads on to free play" {
  set_time_limit(120s)
  tab = open_tab("/")
  stand(tab, :long_way, 18.0, 15.4, 90)
  expect tally_of_clap(tab) == "2 paths"
  expect readings(tab) == ["482", "56"] and targets(tab) == ["/ 450+ ms", "/ 45+ dB"]
  tab.click("Next: Free play")
  expect tab.texts(css("h2")) == ["The grand plaza"]
}

test "wins in two tabs at once are both kept" {
  set_time_limit(120s)
  (first, second) = (open_tab("/"), open_tab("/"))
  walk(first, "right", 42)
  second.click("Arcade")
  walk(second, "left", 26)
  second.type("Aim", "110")
  for tab in [first, second] {
    tab.set_frame_rate(4)
    tab.click("Clap")
  }

  wait(10s)
  expect first.texts(won_tabs) == ["Chirp", "Arcade"]
}
