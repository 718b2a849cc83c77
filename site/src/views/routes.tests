import test_tabs { css, open_tab }
import ../helpers { clap_and_hear, shown_path, walk }

with test_tabs

test "any path can be picked, to see its length, delay and course" {
  tab = open_tab("/")
  clap_and_hear(tab)
  expect shown_path(tab) == "Path 1: 60.0 m · 175.1 ms · 52 dB · step 1"
  tab.type("Path", "72")
  expect shown_path(tab) == "Path 72: 110.2 m · 321.3 ms · 46 dB · step 72"
  expect tab.attribute(css(".route"), "d") == "M 11.00 20.00 L 62.30 20.00 L 11.00 20.00"

  // The fifth step is at ear height, 31.2 m away. The chart spans 336.3 ms.
  chart = css("#timeline")
  tab.point_at(chart, tab.bounding_box(chart).width * 182.0 / 336.3, 60.0)
  expect shown_path(tab) == "Path 5: 62.4 m · 181.9 ms · 51 dB · step 5"
}

test "a pick doesn't outlast its clap" {
  tab = open_tab("/")
  clap_and_hear(tab)
  tab.type("Path", "72")
  tab.click("Long way")
  expect tab.count(css("#path")) == 0 and tab.count(css(".route")) == 0
  clap_and_hear(tab)
  expect shown_path(tab) == "Path 1: 36.0 m · 105.0 ms · 68 dB · wall"
  routes = tab.attribute(css(".routes"), "d") else ""
  expect routes.starts_with("M 32.00 21.00 L 32.00 3.00 L 32.00 21.00 M ")
}

test "the loudest path is the one that's shown, even if a faint one comes first" {
  set_time_limit(120s)
  tab = open_tab("/")
  tab.click("Whisper")
  walk(tab, "left", 18)
  walk(tab, "up", 4)
  tab.type("Aim", "0")
  clap_and_hear(tab)
  expect tab.value("Path") == "2" and tab.count(css(".bounce")) == 4
  [faint, loud] = tab.bounding_boxes(css(".stem")) else panic("expected two paths")
  expect faint.height < loud.height and tab.bounding_boxes(css(".stem.shown")) == [loud]
}
