import test_tabs { BrowserTab, css, open_tab }
import ../helpers { clap_and_hear, drag, map, open_workshop, outcome, place_of, shown_path }

with test_tabs

test "free play names a chirp, but gives no win for it" {
  tab = open_tab("/")
  tab.click("Free play")
  clap_and_hear(tab)
  expect tab.is_visible("That's a falling chirp.") and tab.count(css(".tick")) == 0
  tab.click("Let a friend listen")
  expect not tab.is_visible("That's a falling chirp.") and tab.is_disabled("Hear it again")
}

test "a friend comes to a free spot, and listens wherever they're dragged" {
  tab = open_tab("/")
  tab.click("Free play")
  drag(tab, (34.0, 15.0), (10.0, 18.0))
  tab.click("Let a friend listen")
  drag(tab, (16.0, 18.0), (30.0, 18.0))
  clap_and_hear(tab)
  expect tab.is_visible("What your friend hears")
  expect shown_path(tab) == "Path 1: 20.0 m · 58.3 ms · 73 dB · direct"
  drag(tab, (30.0, 18.0), (20.0, 18.0))
  clap_and_hear(tab)
  expect shown_path(tab) == "Path 1: 10.0 m · 29.2 ms · 79 dB · direct"
  tab.click("Chirp")
  expect tab.is_visible("What you hear")
}

test "in the workshop, the page says how to move a friend" {
  tab = open_workshop()
  tab.click("Let a friend listen")
  expect outcome(tab) == "To move your friend, choose Walk and aim."
  tab.click("Walk and aim")
  expect outcome(tab)
    == "Drag your friend to wherever you'd like to listen from. Shift and the arrows move them too."
}

test "in a challenge, the friend stays put" {
  tab = open_tab("/")
  tab.click("Whisper")
  drag(tab, (57.0, 29.0), (20.0, 29.0))
  expect place_of(tab, "friend") == "translate(57.00 29.00)"
}

test "a friend who's sent away in the middle of a drag doesn't come back" {
  tab = open_tab("/")
  tab.click("Free play")
  tab.click("Let a friend listen")
  tab.finger_down(map, 10.0, 18.0)
  tab.press_in("Let a friend listen", "space")
  tab.finger_move(map, 20.0, 18.0)
  expect not tab.is_checked("Let a friend listen")
  tab.finger_up()
  tab.finger_down(map, 34.0, 25.0)
  expect tab.value("Aim") == "180"
}

test "a friend can be moved with only a keyboard" {
  tab = open_tab("/")
  tab.click("Free play")
  tab.press_in("Let a friend listen", "space")
  tab.press_in(map, "shift+right")
  expect place_of(tab, "friend") == "translate(10.50 18.00)"
}

fn places(tab: BrowserTab) -> List<Text?> {
  ["player", "friend"].map(person => place_of(tab, person))
}

test "the keys move just those whom a drag does, and to the same place" {
  set_time_limit(180s)
  (stage, x, y, held) = each(
    ("Free play", 34.0, 15.0, ""),
    ("Free play", 10.0, 18.0, "shift+"),
    ("Corner", 39.0, 29.0, "shift+"),
  )
  (by_mouse, by_keys) = (open_tab("/"), open_tab("/"))
  for tab in [by_mouse, by_keys] {
    tab.click(stage)
    if stage == "Free play" { tab.click("Let a friend listen") }
  }

  // They go round a square.
  corners = [(x, y), (x + 0.5, y), (x + 0.5, y + 0.5), (x, y + 0.5), (x, y)]
  for i, key in ["right", "down", "left", "up"] {
    drag(by_mouse, corners[i], corners[i + 1])
    by_keys.press_in(map, "{held}{key}")
    expect places(by_keys) == places(by_mouse)
  }
}
