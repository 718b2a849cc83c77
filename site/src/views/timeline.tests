import test_tabs { BrowserTab, css, open_tab, wait }
import ../challenges/stage { Stage }
import ../helpers { clap_and_hear, outcome, readings, stand, tally }

with test_tabs

test "stems appear as their echoes arrive" {
  tab = open_tab("/")
  tab.set_frame_rate(5)
  tab.click("Clap")

  // The first step's echo takes 175 ms, which is 2.6 s in slow motion.
  wait(2500ms)
  expect tab.count(css(".stem")) == 0 and tally(tab) == "0 paths"
  wait(1s)
  expect 0 < tab.count(css(".stem")) < 72
  wait(3s)
  expect tab.count(css(".stem.from-step")) == 72 and tally(tab) == "72 paths"
}

test "a stem stands at its echo's time, and is as tall as it's loud" {
  tab = open_tab("/")
  tab.click("Long way")
  clap_and_hear(tab)

  // The wall is 18 m off, so its echo comes after 105 ms, at 68.4 dB.
  stem = tab.bounding_boxes(css(".stem"))[0]
  [_, zero, hundred, ..] = tab.bounding_boxes(css(".axis")) else panic("there are no ticks")
  [_, sixty, eighty] = tab.bounding_boxes(css(".grid")) else panic("there's no grid")
  expect (100.0 * (stem.x - zero.x) / (hundred.x - zero.x)).is_near(105.0, 0.5)
  expect (60.0 + 20.0 * (stem.y - sixty.y) / (eighty.y - sixty.y)).is_near(68.4, 0.5)
}

test "the chirp's pitch is drawn falling, from the first gap to the last" {
  tab = open_tab("/")
  clap_and_hear(tab)

  // The paths grow by 0.579 m at the bottom and 0.776 m at the top.
  expect tab.texts(css(".hertz")) == ["592 Hz", "442 Hz"]
  dots = tab.bounding_boxes(css(".pitch"))
  expect dots.size == 71 and dots[0].y < dots[35].y < dots[70].y
}

test "the arcade's pitch labels are clear of its dots" {
  set_time_limit(120s)
  tab = open_tab("/")
  stand(tab, :arcade, 19.0, 20.0, 114)
  clap_and_hear(tab)
  expect tally(tab) == "138 paths" and outcome(tab).contains("You did it.")
  expect readings(tab) == ["8", "12.1", "52"]
  expect tab.texts(css(".hertz")) == ["272 Hz", "548 Hz"]
  expect_clear_labels(tab)
}

fn expect_clear_labels(tab: BrowserTab) {
  for (width, height) in [(1366, 768), (390, 800)] {
    tab.resize(width, height)
    (chart, dots) = (tab.bounding_box(css("#timeline")), tab.bounding_boxes(css(".pitch")))
    [first, last] = tab.bounding_boxes(css(".hertz")) else panic("expected two labels")
    expect not first.overlaps(last)
    for label in [first, last] {
      expect dots.filter(dot => dot.overlaps(label)) == []
      expect chart.x <= label.x and label.x + label.width <= chart.x + chart.width
      expect chart.y <= label.y and label.y + label.height <= chart.y + chart.height
    }
  }
}

test "a rise's, a fall's and a flutter's labels are clear, and inside the chart" {
  set_time_limit(120s)
  (stage, x, y, bearing) = each(
    // Long rows that start by the chart's left edge, and that end by its right.
    (Stage.chirp, 37.0, 18.0, 100),
    (Stage.chirp, 22.0, 14.0, 220),
    // Rows of just two dots, which are almost at one spot by either edge.
    (Stage.chirp, 12.0, 10.0, 120),
    (Stage.arcade, 17.0, 6.0, 140),
    (Stage.arcade, 2.0, 14.0, 100),
    // An even beat, and one that limps.
    (Stage.flutter, 44.0, 21.0, 120),
    (Stage.flutter, 44.5, 21.0, 120),
  )
  tab = open_tab("/")
  stand(tab, stage, x, y, bearing)
  clap_and_hear(tab)
  expect_clear_labels(tab)
}
